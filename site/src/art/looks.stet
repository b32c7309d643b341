// What you and your friends look like.
import json { Json }
import ../rules/people { Person }

pub table Skin | title: Str  | hex: Int {
  porcelain    | "Porcelain" | 0xf8dcc6
  peach        | "Peach"     | 0xf0c29e
  honey        | "Honey"     | 0xdda673
  amber        | "Amber"     | 0xc08552
  chestnut     | "Chestnut"  | 0x9c6440
  umber        | "Umber"     | 0x7a4b32
}

pub table Hair | title: Str | hex: Int {
  black        | "Black"    | 0x2b2329
  brown        | "Brown"    | 0x5d3a26
  red          | "Red"      | 0xb4532a
  fair         | "Fair"     | 0xd9ab55
}

pub table Haircut | title: Str {
  parted          | "Parted"
  curls           | "Curls"
  bob             | "Bob"
  bun             | "Bun"
  long            | "Long"
  cropped         | "Cropped"
}

pub type Extra = plain | glasses | beard | earrings

pub Skin is Json
pub Hair is Json
pub Haircut is Json
pub Extra is Json

pub data Look is Json {
  skin: Skin = :honey,
  hair: Hair = :brown,
  haircut: Haircut = :parted,
  extra: Extra = :plain,
  shirt: Int = 0x2f5d62,
}

fn look(skin: Skin, hair: Hair, haircut: Haircut, extra: Extra, shirt: Int) -> Look {
  Look { skin, hair, haircut, extra, shirt }
}

// Your child takes after you.
pub fn look_of(person: Person, yours: Look) -> Look {
  match person {
    :ada => look(:porcelain, :black, :bob, :glasses, 0xc8553d)
    :bashir => look(:amber, :black, :parted, :beard, 0x3d7ea6)
    :cleo => look(:chestnut, :black, :curls, :earrings, 0xe0a030)
    :dev => look(:amber, :black, :parted, :glasses, 0x5b8e55)
    :esme => look(:porcelain, :red, :long, :plain, 0x4f7f6f)
    :femi => look(:umber, :black, :cropped, :plain, 0xd9763d)
    :greta => look(:peach, :fair, :bun, :plain, 0x7b5ea7)
    :hugo => look(:peach, :brown, :parted, :plain, 0x8a5a3c)
    :ines => look(:honey, :brown, :long, :earrings, 0xc2527a)
    :jun => look(:peach, :black, :parted, :plain, 0x44506b)
    :kofi => look(:umber, :black, :cropped, :beard, 0x3f8f8a)
    :lena => look(:porcelain, :fair, :bob, :plain, 0x3d7ea6)
    :mateo => look(:honey, :brown, :curls, :beard, 0xb5443c)
    :noor => look(:amber, :black, :bun, :glasses, 0x2f7f74)
    :otto => look(:porcelain, :red, :cropped, :beard, 0x667a3a)
    :priya => look(:chestnut, :black, :long, :plain, 0x9b4f96)
    :quinn => look(:peach, :red, :curls, :glasses, 0x5577b5)
    :sami => look(:honey, :black, :cropped, :earrings, 0xd4a72c)
    :tess => look(:chestnut, :brown, :bun, :earrings, 0xd96a5b)
    :wen => look(:peach, :black, :bob, :plain, 0x6a9a5b)
    :robin => look(yours.skin, yours.hair, :curls, :plain, 0xe58f65)
  }
}
