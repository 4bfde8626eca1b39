// The mud on each paw, and the prints that it leaves. Only `Trail.step` changes either.
import ./gait { Paw }

// A tile of the floor. `x` counts from the back door toward the kitchen.
pub data Spot { x: Int, y: Int }

pub type Heading = out | home

// `mud` is what the paw carried as it came down.
pub data Print { paw: Paw, mud: Size, heading: Heading }

// What one step did to the floor.
pub type Mark = new_print | reused | hidden | clean

pub spec fn mark_for(mud: Int, is_dark: Bool, is_printed: Bool) -> Mark {
  match (mud > 0, is_dark, is_printed) {
    (false, _, _) => :clean
    (true, true, _) => :hidden
    (true, false, true) => :reused
    (true, false, false) => :new_print
  }
}

pub data Mud { left_front: Size, right_front: Size, left_hind: Size, right_hind: Size }

pub fn Mud.on(self, paw: Paw) -> Size {
  match paw {
    :left_front => @left_front
    :right_front => @right_front
    :left_hind => @left_hind
    :right_hind => @right_hind
  }
}

fn Mud.set(edit self, paw: Paw, amount: Size) {
  match paw {
    :left_front => @left_front = amount
    :right_front => @right_front = amount
    :left_hind => @left_hind = amount
    :right_hind => @right_hind = amount
  }
}

pub type Trail { pub readonly mud: Mud, pub readonly prints: Map<Spot, Print> = Map() }
  // A clean paw never made a print.
  claim every _, print in @prints { print.mud > 0 }

pub fn Trail.new(mud: Mud) -> Trail { Trail { mud } }

// What the family will count.
pub fn Trail.count(self) -> Size { @prints.size }

// Puts one paw down. Mud doesn't show on a dark spot, but it still comes off.
pub fn Trail.step(edit self, paw: Paw, spot: Spot, heading: Heading, is_dark: Bool) -> Mark {
  claim @mud.on(paw) == max((old @mud).on(paw) - 1, 0)
  claim every other: Paw { other == paw or @mud.on(other) == (old @mud).on(other) }

  claim result == mark_for((old @mud).on(paw), is_dark, (old @prints).has(spot))
  claim @count() == (old self).count() + if result == :new_print { 1 } else { 0 }
  claim if result == :new_print {
    @prints.get(spot) == Print { paw, mud: (old @mud).on(paw), heading }
  }

  // No print moves, fades or changes its owner, and none appears anywhere else.
  claim every other: Spot {
    (other == spot and result == :new_print) or @prints.get(other) == (old @prints).get(other)
  }

  mud = @mud.on(paw)
  if mud == 0 { return :clean }

  @mud.set(paw, mud - 1)
  if is_dark { return :hidden }
  if @prints.has(spot) { return :reused }

  @prints[spot] = Print { paw, mud, heading }
  :new_print
}
