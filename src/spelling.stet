// Sounds a word out from its letters, as a reader would who had never heard it.
import ./sound { Pronunciation, Pronunciations, Syllable, Syllables, is_vowel_letter }

// Each rule is "before[letters]after=sounds", and the first that matches wins. Around the letters:
//   ^ and $  are the word's start and end
//   +        means that there's already a syllable
//   V and C  are any vowel and any consonant
//   L        is a consonant that can leave the vowel before it long
//   F        is e, i or y, which soften a c
const rule_source = """
  [augh]=aw [air]=air [ai]=ay [ay]=ay [au]=aw [aw]C=aw [aw]$=aw [ae]=ee [are]$=air [arr]=air
  [ar]V=air w[ar]=or +[ar]$=er [ar]=ar [al]k=aw [al]m=ah [a]ll$=aw [a]lt=aw [a]nge$=ay [a]ste$=ay
  +[a]ge$=i +[a]ble$=uh [a]Le$=ay [a]Ler$=ay [a]Lle$=ay [a]tio=ay [a]Ly$=ay [a]the$=ay +[a]$=uh
  [a]$=ah [ah]$=ah [a]ture=ay [a]nger=ay [a]LiV=ay w[a]n=o w[a]s=o w[a]t=o [a]=a

  [ea]d=e [ea]lth=e [ea]ther=e [ea]sure=e [ear]s$=ee,r [ear]C=er ^[eye]=y
  [eau]=oh [eigh]=ay [ea]=ee [ee]=ee [ei]gn=ay [ei]=ee +[ey]$=ee [ey]=ay [ew]C=oo
  [ew]$=oo [eu]=oo [ere]$=ee,r [err]=air [er]=er +[e]$= [e]$=ee [e]Le$=ee [e]o=ee [e]=e

  [igh]=y +[ie]$=ee [ie]$=y +[ier]$=ee,er +[ie]n=ee,e [ie]t=y,e [ie]=ee [ire]$=y,er [irr]=i,r
  [ir]V=y,r [ir]=er [i]nd$=y [i]ld$=y [i]gn$=y +[i]ve$=i +[i]ce$=i [i]que$=ee [i]Le$=y [i]Ler$=y
  [i]Lle$=y +[i]V=ee [i]V=y +[i]$=ee [i]$=y [i]=i

  [oor]=or [orr]ow=ar [orr]=or h[oo]d=uu w[oo]d=uu l[ow]$=oh r[ow]$=oh [o]ther=u
  [ough]t=aw [ough]=oh [oar]=or [oa]=oh [oe]$=oh [oi]=oy [oy]=oy [oo]k=uu [oo]=oo +[our]$=er
  [our]=or +[ou]s$=u [ou]=ow +[ow]$=oh [ow]=ow w[or]C=er +[or]$=er [or]=or [o]ld=oh [o]lt=oh
  [o]ll$=oh [o]Le$=oh [o]Ler$=oh [o]Len$=oh [o]Lle$=oh [o]tio=oh [o]Ly$=oh [o]ng=aw [o]ss$=aw
  [o]ft=aw [o]g$=aw [oh]$=oh [o]$=oh [o]V=oh [o]=o

  [ue]$=oo [ui]=oo [ure]$=oo,r [ur]V=oo,r [ur]=er [u]LV=oo [u]V=oo [u]$=oo [u]=u

  ^[y]V=Y [yre]$=y,er [y]Le$=y [ye]$=y if[y]$=y +[y]$=ee [y]$=y [y]V=y [y]=i

  +[tion]=sh,u,n [ssion]=sh,u,n V[sion]=zh,u,n +[sion]=sh,u,n +[ci]a=sh +[ci]ou=sh +[ci]en=sh
  +[ti]al=sh +[ti]ou=sh +[ti]en=sh +[gi]o=j +[ge]o=j +[ture]$=ch,er V[sure]$=zh,er [llio]n=l,Y,u
  +[lle]$=l +C[le]$=u,l +C[re]$=er +[que]$=k +[gue]$=g +[sm]$=z,u,m +[thm]$=th,u,m [st]le$=s

  ^[kn]=n ^[gn]=n ^[wr]=r ^[ps]=s ^[x]=z [gn]$=n [mb]$=m [mn]$=m [tch]=ch [sch]=s,k [ch]r=k
  [ch]=ch [ck]=k [sc]F=s [cc]F=k,s [c]F=s [c]=k [dg]=j [gg]=g ^[gh]=g [gh]= ^[gu]V=g [n]ge$=n
  [ng]le$=ng,g +[g]F=j [ph]=f [qu]=k,w [q]=k [rh]=r [wh]=w [sh]=sh +[the]$=dh [th]=th [x]=k,s
  i[s]e$=z oo[s]e$=s o[s]e$=z ou[s]e$=s u[s]e$=z e[s]e$=z u[s]$=s i[s]$=s [ss]=s
  c[s]$=s f[s]$=s h[s]$=s k[s]$=s p[s]$=s t[s]$=s +[s]$=z V[s]V=z [']=
  """

// In `sounds`, Y is the consonant of "yes", since y is the vowel of "sky".
data Rule { needs_syllable: Bool, before: Text, letters: Text, after: Text, sounds: List<Text> }

const rules: Map<u8, List<Rule>> =
  rule_source.words().map(parse_rule).group_by(rule => rule.letters[0])

fn parse_rule(text: Str) -> Rule {
  [before, letters, after, sounds] =
    text.split_in(rule_punctuation).list() else panic("a bad rule: {text}")
  Rule {
    needs_syllable: before.starts_with("+"),
    before: before.trim_prefix("+"),
    letters,
    after,
    sounds: sounds.split(',').filter(part => not part.is_empty()).map(part => "{part}"),
  }
}

const rule_punctuation = ascii_set("[]=")

fn matches_symbol(symbol: u8, found: u8?) -> Bool {
  letter = found else return symbol is '^' | '$'
  is_vowel = is_vowel_letter(letter) or letter == 'y'
  match symbol {
    'V' => is_vowel
    'C' => not is_vowel
    'L' => not is_vowel and letter is not 'x' | 'w'
    'F' => letter is 'e' | 'i' | 'y'
    else => letter == symbol
  }
}

fn matches_pattern(pattern: Str, word: Str, start: Int) -> Bool {
  for offset, symbol in pattern.bytes {
    if not matches_symbol(symbol, word.get(start + offset)) { return false }
  }

  true
}

fn Rule.applies(self, word: Str, at: Size, has_syllable: Bool) -> Bool {
  (has_syllable or not @needs_syllable)
    and matches_pattern(@letters, word, at)
    and matches_pattern(@before, word, at - @before.size)
    and matches_pattern(@after, word, at + @letters.size)
}

// Returns the word's syllables, with no stresses yet.
fn syllables_of(word: Str) -> Syllables {
  var syllables = List<Syllable>(), consonants = List<Text>(), at: Size = 0
  while at < word.size {
    var sounds: List<Text> = ["{Char(word[at])}"], size: Size = 1
    if rules.get(word[at]) is some(candidates)
        and candidates.first_where(rule => rule.applies(word, at, not syllables.is_empty()))
          is some(found) {
      (sounds, size) = (found.sounds, found.letters.size)
    }

    for part in sounds {
      if is_vowel_letter(part[0]) or part == "y" {
        start_syllable(edit syllables, replace(edit consonants, []), part)
      } else if consonants.last() != part {
        consonants.push(part.lower_ascii())
      }
    }

    at += size
  }

  // Even "hmm" takes a beat.
  if syllables.is_empty() { syllables.push(Syllable { vowel: "u" }) }
  syllables[syllables.size - 1].coda = as_coda(consonants)
  syllables
}

// Of the consonants between two vowels, the last begins the new syllable.
fn start_syllable(edit syllables: List<Syllable>, take consonants: List<Text>, vowel: Str) {
  if syllables.is_empty() {
    return syllables.push(Syllable { onset: consonants.join(""), vowel })
  }

  onset = consonants.pop() else ""
  syllables[syllables.size - 1].coda = as_coda(consonants)
  syllables.push(Syllable { onset, vowel })
}

// An h or a w is silent at the end of a syllable.
fn as_coda(consonants: [Text]) -> Text {
  consonants.filter(consonant => consonant != "h" and consonant != "w").join("")
}

// Endings that put the stress on the last syllable, the one before it, and the one before that.
const stressing_endings = [
  "ee eer ese ette oon ique esque",
  "tion sion cian ic cious tious cial tial cient tient gious llion",
  "ity ety ical ify ious eous uous ian ia ial ium ual logy graphy",
]

const weak_prefixes = "a be com con de dis em en ex for im in mis re sub sur un"

fn stressed_syllable(word: Str, syllables: Syllables) -> Int {
  count = syllables.size
  for from_end, endings in stressing_endings {
    if from_end < count and endings.words().any(ending => word.ends_with(ending)) {
      return count - 1 - from_end
    }
  }

  // "Expire" is stressed as a word of two syllables is, though it may be said in three.
  is_short = count == 2 or (count == 3 and word.ends_with("ire"))
  if is_short and (has_weak_prefix(word) or is_heavy(syllables[count - 1])) {
    1
  } else {
    max(count - 3, 0)
  }
}

// A long vowel before a consonant draws the stress, as in "serene".
fn is_heavy(syllable: Syllable) -> Bool {
  not syllable.coda.is_empty() and "ay ee y oh oo ow oy".words().has(syllable.vowel)
}

// "Beget" begins with a prefix, but "belly" and "beckon" only seem to.
fn has_weak_prefix(word: Str) -> Bool {
  weak_prefixes.words().any(prefix => word.starts_with(prefix))
    and not "y er le on en el al ow a o ant".words().any(ending => word.ends_with(ending))
}

// Returns the word with two neighboring vowels run together, as in "spire" or "tedious".
fn slurred(syllables: Syllables) -> Pronunciation? {
  if syllables.size < 2 { return none }
  var shorter = copy syllables[..syllables.size - 2]
  (first, second) = (syllables[shorter.size], syllables[shorter.size + 1])
  if not first.coda.is_empty() or not second.onset.is_empty() { return none }

  if (first.vowel == "y" or first.vowel == "ow") and second.vowel == "er" {
    shorter.push(Syllable { ..first, coda: "r{second.coda}" })
  } else if first.vowel == "ee" and not first.is_stressed {
    shorter.push(Syllable { ..second, onset: "{first.onset}y" })
  } else {
    return none
  }

  Pronunciation { syllables: shorter }
}

// The word has only the letters a to z, and apostrophes, which keep two vowels apart.
pub fn sound_out(word: Str) -> Pronunciations {
  require word.bytes.all(letter => letter is 'a'..='z' | '\'')

  var syllables = syllables_of(word)
  syllables[stressed_syllable(word, syllables)].is_stressed = true
  var all: List<Pronunciation> = [Pronunciation { syllables }]
  if slurred(syllables) is some(shorter) { all.push(shorter) }
  all
}
