// The jobs on the board, in the order that they teach the crane.
import ../rules/pieces { Kind, Paint }
import ./job { Job, Placement }

fn at(x: F64, kind: Kind, paint: Paint = :bare, degrees: F64 = 0.0) -> Placement {
  Placement { kind, x, paint, degrees }
}

const first_day = Job {
  title: "First day",
  brief: "Put the blue hatchback in the crusher. Go high over the shiny car. That one's mine.",
  par: 40,
  heap: [
    at(8.0, :hatchback, paint: :blue), at(21.5, :managers_car), at(1.0, :crate), at(2.0, :crate),
    at(1.5, :tire), at(10.8, :spring), at(13.4, :drum), at(14.2, :drum), at(13.8, :cog),
    at(15.4, :tire),
  ],
}

pub const all: List<Job> = [first_day]
