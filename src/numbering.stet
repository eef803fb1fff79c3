// Which reader a product's versions go to.
import ./java
import ./name_numbers { Update }
import ./version { Version }
import ./version_text

// Only Java means 8.0.381 by 1.8.0_381 or 8u381.
pub type Numbering = plain | java

const words_for_java: List<Text> = [
  "java", "jdk", "jre", "temurin", "corretto", "zulu", "liberica", "semeru",
]

// A name's key won't do here, since without its spaces "DJ Remix" has a JRE in it.
pub fn Numbering.of(name: Str) -> Numbering {
  text = version_text.folded(name)
  if words_for_java.any(word => text.contains(word)) { :java } else { :plain }
}

// `updates` are those in the name of the program that has this version.
pub fn Numbering.read(self, written: Str, updates: [Update] = []) -> Version? {
  match self {
    :plain => version_text.read(written)
    :java => java.read(written, updates)
  }
}
