// The jobs on the board, in the order that they teach the crane.
import ./job { Block, Job }
import ./placement { at, in_mud }

pub const first_day = Job {
  title: "First day",
  brief: "Put the blue hatchback in the crusher. Go high over the shiny car. That one's mine.",
  seconds_allowed: 40,
  heap: [
    at(8.0, :hatchback, paint: :blue), at(21.5, :managers_car), at(1.0, :crate), at(2.0, :crate),
    at(1.5, :tire), at(10.8, :spring), at(13.4, :drum), at(14.2, :drum), at(13.8, :cog),
    at(15.4, :tire),
  ],
}

pub const hangers_on = Job {
  title: "Hangers-on",
  brief: "It's sunk in the mud, so you'll need a lot of current, and half the yard will come up with it. Then ease off until only the car is left.",
  seconds_allowed: 55,
  heap: [
    in_mud(at(9.0, :hatchback, paint: :blue)),
    at(21.5, :managers_car),
    at(11.15, :drum),
    at(11.8, :spring),
    at(12.5, :cog),
    at(13.6, :radiator),
    at(13.6, :tire),
    at(6.65, :radiator),
    at(5.55, :cog),
    at(4.85, :spring),
    at(3.7, :washer),
    at(1.2, :fridge),
    at(2.3, :crate),
    at(15.2, :boiler),
  ],
}

pub const bottom_of_the_pile = Job {
  title: "Bottom of the pile",
  brief: "The blue sedan is under there somewhere. Put the others down wherever you like, so long as it isn't the crusher or my car.",
  seconds_allowed: 100,
  heap: [
    at(10.5, :sedan, paint: :blue), at(21.5, :managers_car),
    at(7.9, :crate), at(13.1, :washer), at(13.1, :tire),
    at(10.4, :hatchback, paint: :red), at(10.0, :radiator), at(14.2, :drum), at(15.0, :boiler),
    at(0.6, :spring),
  ],
}

pub const reserved_parking = Job {
  title: "Reserved parking",
  brief: "Somebody left a van right behind me, and my handbrake's off. Use no more current than it takes, and go straight up.",
  seconds_allowed: 50,
  heap: [
    at(13.6, :van, paint: :blue), at(18.45, :managers_car),
    at(11.1, :drum), at(10.3, :cog), at(7.0, :sedan, paint: :green), at(6.8, :tire),
    at(1.0, :fridge), at(2.1, :washer), at(2.1, :spring), at(23.0, :crate), at(24.0, :boiler),
  ],
}

pub const gone_fishing = Job {
  title: "Gone fishing",
  brief: "The magnet won't fit down there after the blue safe. A girder would, and steel passes the pull along.",
  hint: "Take the girder by its top, and lower it onto the safe with plenty of current.",
  seconds_allowed: 100,
  heap: [
    at(13.0, :safe, paint: :blue), at(21.5, :managers_car),
    at(6.5, :girder, degrees: 90.0),
    at(1.0, :drum), at(1.8, :drum), at(1.4, :cog), at(3.2, :tire), at(9.6, :crate), at(9.6, :tire),
  ],
  blocks: [
    Block { left: 11.5, right: 12.25, height: 3.6 },
    Block { left: 13.75, right: 14.5, height: 3.6 },
    Block { left: 5.6, right: 6.2, height: 1.3 },
    Block { left: 6.8, right: 7.4, height: 1.3 },
  ],
}

pub const no_ferrous = Job {
  title: "No ferrous",
  brief: "It's fiberglass, so the magnet won't lift it. But the magnet weighs more than a ton. Clear the runway first.",
  hint: "Move the steel out of the way, and then shove the dinghy in with the magnet.",
  seconds_allowed: 90,
  heap: [
    at(16.5, :dinghy, paint: :blue), at(4.9, :managers_car),
    at(21.4, :drum), at(22.2, :radiator, degrees: 90.0), at(22.85, :spring), at(0.8, :boiler),
    at(1.9, :crate), at(1.9, :tire),
  ],
}

pub const friday_afternoon = Job {
  title: "Friday afternoon",
  brief: "Mud, clutter, a wall, and me parked on the edge of the crusher. One more and we can all go home.",
  seconds_allowed: 120,
  heap: [
    in_mud(at(9.5, :sedan, paint: :blue)), at(22.9, :managers_car),
    at(9.4, :hatchback, paint: :yellow), at(12.0, :drum), at(12.7, :spring), at(13.5, :fridge),
    at(12.3, :cog), at(6.8, :radiator), at(5.0, :spring), at(5.7, :cog), at(14.6, :washer),
    at(14.6, :tire), at(15.6, :boiler), at(19.0, :crate), at(19.0, :drum),
  ],
  blocks: [Block { left: 16.4, right: 17.3, height: 5.0 }],
}

pub const all: List<Job> = [
  first_day,
  hangers_on,
  bottom_of_the_pile,
  reserved_parking,
  gone_fishing,
  no_ferrous,
  friday_afternoon,
]
