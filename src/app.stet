// All of the editor's state. There are no ports here.
import ./draft { Draft }
import ./sheet { Sheet }

pub data App { poem: Draft, page: Sheet = Sheet() }
