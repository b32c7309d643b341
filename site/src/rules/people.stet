// Everyone whom you might meet. Each life draws its friends from these.
import json { Json }

pub table Person | first_name: Str | quirk: Str {
  ada            | "Ada"           | "Corrects menus in pencil."
  bashir         | "Bashir"        | "Always knows a shortcut. It never is."
  cleo           | "Cleo"          | "Laughs well before the punchline."
  dev            | "Dev"           | "Brings a spare sandwich everywhere."
  esme           | "Esme"          | "Has never once been on time."
  femi           | "Femi"          | "Does all the voices."
  greta          | "Greta"         | "Cheats at cards, badly."
  hugo           | "Hugo"          | "Owns one good coat and mentions it."
  ines           | "Ines"          | "Talks to every dog first."
  jun            | "Jun"           | "Says one thing an evening, and it's the best."
  kofi           | "Kofi"          | "Can nearly mend anything."
  lena           | "Lena"          | "Swims in all weathers, and tells you."
  mateo          | "Mateo"         | "Cooks for twelve, whoever is coming."
  noor           | "Noor"          | "Reads the plaque. Every plaque."
  otto           | "Otto"          | "Is about to take up the accordion."
  priya          | "Priya"         | "Keeps a list of everyone's worst ideas."
  quinn          | "Quinn"         | "Falls asleep at parties, happily."
  sami           | "Sami"          | "Sings the wrong words with feeling."
  tess           | "Tess"          | "Takes an hour to say goodbye."
  wen            | "Wen"           | "Has a theory about that."
  robin          | "Robin"         | "Has your laugh, and denies it."
}

pub Person is Json

// Robin only comes into a life as your own child.
pub const your_child = Person.robin
