// What the village thinks of its warden, which sets the budget. It rewards what's bad for the
// forest.
import ./budget { Grant }
import ./fire { Fire }

pub type Goodwill = Int where 0 <= it <= 100

pub const neutral = 50

pub fn grant(goodwill: Goodwill) -> Grant { 50 + goodwill }

// The village cheers a quick catch, resents smoke, and is slow to forgive a lost home.
pub fn after_fire(goodwill: Goodwill, fire: Fire) -> Goodwill {
  // A fire that burns a home always costs goodwill while there's any left, however fast it's
  // caught.
  claim if any spot, _ in fire.burns { fire.land.at(spot).ground == :homes } {
    result < goodwill or result == 0
  }

  // Only a fire that was fought and held to 15 patches earns any.
  claim if result > goodwill { fire.fought_from is not none and fire.burns.size <= 15 }

  is_caught = fire.fought_from is not none and fire.burns.size <= 15
  praise = if is_caught { 4 } else { 0 }
  smoke = fire.burns.size / 15 + if fire.kind == :planned { 1 } else { 0 }
  (goodwill + praise - smoke - fire.homes_lost()).clamp(0, 100)
}

// Gratitude and grudges both fade.
pub fn after_winter(goodwill: Goodwill) -> Goodwill {
  // One winter takes no more than a tenth of either.
  claim min(goodwill, 50) <= result <= max(goodwill, 50)
  claim 10 * (result - goodwill).abs() <= (50 - goodwill).abs()

  goodwill + (neutral - goodwill) / 10
}

pub table mood(goodwill: Goodwill) -> Str {
  0..=19  => "angry"
  20..=39 => "grumbling"
  40..=59 => "content"
  60..=79 => "pleased"
  else    => "delighted"
}

expect after_winter(100) == 95 and after_winter(0) == 5 and after_winter(neutral) == neutral
