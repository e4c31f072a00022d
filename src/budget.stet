// One year's money, in thousands of dollars. What isn't spent goes back at the year's end.

pub const crew_wage = 15

// The smallest grant still pays for the one crew that a warden always has.
pub type Grant = Int where 50 <= it <= 150
pub type Crews = u8 where it >= 1

pub data Shortfall { cost: Int, left: Int }

pub type Budget {
  pub readonly grant: Grant,
  pub readonly crews: Crews,
  pub readonly spent: Size = 0,
}
  // Wages, at $15k a crew, and work together never come to more than the grant.
  claim @spent + 15 * Int(@crews) <= @grant

// Keeps on as many of the crews as the grant can pay.
pub fn Budget.new(grant: Grant, crews: Crews) -> Budget {
  claim result.grant == grant and result.spent == 0
  claim result.crews == crews or crew_wage * Int(crews) > grant
  claim result.crews == crews or (result.crews < crews and result.left() < 15)

  Budget { grant, crews: u8(min(Int(crews), grant / crew_wage)) }
}

pub fn Budget.left(self) -> Int {
  claim result == @grant - @spent - 15 * Int(@crews)

  @grant - @spent - crew_wage * Int(@crews)
}

pub fn Budget.pay(edit self, cost: Size) {
  claim fails == (cost > (old self).left())
  claim if fails { self == old self } else { @spent == old @spent + cost and @crews == old @crews }
  claim @grant == old @grant

  if cost > @left() { fail Shortfall { cost, left: @left() } }
  @spent += cost
}

// Hires or lets go, to have this many crews for the summer.
pub fn Budget.set_crews(edit self, crews: Crews) {
  claim fails == (@spent + crew_wage * Int(crews) > @grant)
  claim if fails { self == old self } else { @crews == crews and @spent == old @spent }
  claim @grant == old @grant

  cost = crew_wage * (Int(crews) - Int(@crews))
  if cost > @left() { fail Shortfall { cost, left: @left() } }
  @crews = crews
}

expect Budget.new(50, 6).crews == 3

test "the last dollar can be spent, and a crew that's let go frees its wage" {
  var budget = Budget.new(100, 2)
  budget.pay(70)
  expect budget.pay(1) fails Shortfall { cost: 1, left: 0 }
  expect budget.set_crews(3) fails Shortfall { cost: 15, left: 0 }
  budget.set_crews(1)
  expect budget.left() == 15
}
