// Books for the scripts.
import json { Json }

pub data Spot { variants: List<Text>, then: Text }
pub data Upload is Json { title: Text, opening: Text, spots: List<Spot> }

pub const max_text_bytes = 4 << 20
pub const max_spots = 50_000

// It's at both limits. Its opening is only padding.
pub fn largest() -> Upload {
  spots = List.filled_by(max_spots, n => Spot {
    variants: ["grey", "gray"],
    then: " on day {n.zero_pad(5)} was the sea, and nobody on the island saw the ferry come in.\n",
  })

  used = spots.sum(spot => "greygray".size + spot.then.size)
  Upload { title: "Days", opening: "-".repeat(max_text_bytes - used), spots }
}

// Its spots take 40 times the memory of their text.
pub fn letters(spot_count: Size = max_spots, opening: Str = "") -> Upload {
  spots = List.filled(spot_count, Spot { variants: ["a", "b"], then: " " })
  Upload { title: "Letters", opening, spots }
}

// README's book.
pub fn salt() -> Upload {
  spots: List<Spot> = [
    Spot { variants: ["grey", "gray"], then: " dawn, " },
    Spot { variants: ["toward", "towards"], then: " the " },
    Spot { variants: ["harbour", "harbor"], then: " wall, " },
    Spot { variants: ["among", "amongst"], then: " patched, tarred" },
    Spot { variants: [",", ""], then: " and painted boats.\n" },
    Spot { variants: ["Someone", "Somebody"], then: " rang a bell, " },
    Spot { variants: ["though", "although"], then: " " },
    Spot { variants: ["no one", "nobody"], then: " looked up." },
  ]

  Upload { title: "Salt", opening: "The ferry came out of a ", spots }
}
