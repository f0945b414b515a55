// All of the editor's state. There are no ports here.
import ./draft { Draft }
import ./sheet { Sheet }

// `warning` says what couldn't be saved.
pub data App { poem: Draft, page: Sheet = Sheet(), warning: Text? = none }
