import ../speed { Gait, Speed, is_named }

// The speeds that a child may use on the way back.
pub data Allowed { slowest: Speed, fastest: Speed } where slowest <= 0 <= fastest

pub fn Allowed.named_speeds(self) -> List<Speed> {
  claim every speed in result { is_named(speed) and @slowest <= speed <= @fastest }
  claim every gait: Gait {
    not (@slowest <= gait.speed <= @fastest) or result.has(gait.speed)
  }

  Gait.all.map(gait => gait.speed).filter(it => @slowest <= it <= @fastest)
}
