// The things that lie about in the yard.

pub type Percent = Int where 0 <= it <= 100

// `weight` is in kilograms. `grip` is the most that can hang by this piece when it touches the
// magnet at full current, its own weight included. `relay` is how much of the field it hands on to
// whatever clings to it: a car soaks up most of it, and a girder hardly any.
pub table Kind | noun: Str         | has_iron: Bool | weight: Int | grip: Int | relay: Percent {
  hatchback    | "hatchback"       | true           | 800         | 2700      | 36
  sedan        | "sedan"           | true           | 1000        | 2900      | 36
  van          | "van"             | true           | 1300        | 3300      | 34
  managers_car | "manager's car"   | true           | 1100        | 2600      | 36
  girder       | "girder"          | true           | 220         | 1500      | 90
  safe         | "safe"            | true           | 420         | 900       | 50
  fridge       | "fridge"          | true           | 130         | 600       | 60
  washer       | "washing machine" | true           | 110         | 540       | 60
  drum         | "oil drum"        | true           | 80          | 470       | 80
  radiator     | "radiator"        | true           | 70          | 400       | 85
  cog          | "cog"             | true           | 45          | 270       | 90
  pipe         | "pipe"            | true           | 35          | 200       | 90
  spring       | "spring"          | true           | 25          | 150       | 90
  tire         | "tire"            | false          | 40          | 0         | 0
  crate        | "wooden crate"    | false          | 60          | 0         | 0
  boiler       | "copper boiler"   | false          | 70          | 0         | 0
  dinghy       | "dinghy"          | false          | 240         | 0         | 0
}

claim every kind: Kind {
  kind.weight > 0 and kind.has_iron == (kind.grip > kind.weight)
}

pub type Paint = bare | blue | red | green | yellow

// A piece's id is its place in the yard's list, so two oil drums are never mistaken for each other.
pub data Piece { id: Size, kind: Kind, paint: Paint = :bare }

pub fn Piece.is_blue(self) -> Bool { @paint == :blue }

// Such as "blue hatchback" or "oil drum".
pub fn Piece.name(self) -> Text {
  if @paint == :bare { @kind.noun } else { "{@paint.name} {@kind.noun}" }
}

// The name as it would begin a line.
pub fn Piece.title(self) -> Text {
  name = @name()
  name[..1].upper_ascii() + name[1..]
}

expect Piece { id: 0, kind: :hatchback, paint: :blue }.title() == "Blue hatchback"
expect Piece { id: 0, kind: :drum }.name() == "oil drum"
