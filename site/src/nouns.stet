// The singulars and plurals of what flats are listed with, so that "1 AC" and "2 ACs" are one
// thing.

// The pairs that the rules below would get wrong.
const irregular: List<(Text, Text)> = [
  ("bus", "buses"), ("child", "children"), ("creche", "creches"), ("gas", "gases"),
  ("niche", "niches"), ("person", "people"), ("ups", "upses"),
]

const takes_es: List<Text> = ["ss", "x", "sh", "ch"]

pub fn singular(word: Str) -> Text {
  for (one, several) in irregular {
    if word == one or word == several { return one }
  }

  if word.size <= 2 or word.ends_with("ss") or word == "yes" { return word }
  if word.strip_suffix("ies") is some(stem) { return "{stem}y" }
  if word.strip_suffix("es") is some(stem) and takes_es.any(end => stem.ends_with(end)) {
    return stem
  }

  word.strip_suffix("s") else word
}

pub fn plural(word: Str) -> Text {
  for (one, several) in irregular {
    if word == one { return several }
  }

  if word.strip_suffix("y") is some(stem) and stem.bytes.last() is not some('a' | 'e' | 'o' | 'u') {
    return "{stem}ies"
  }

  if takes_es.any(end => word.ends_with(end)) { "{word}es" } else { "{word}s" }
}
