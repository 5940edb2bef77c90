// One team's nine players during a match: who is on court, how tired they are, and who was sent
// off.
import ./court { Zone }
import ./pattern { Role }
import ./plan { Percent, Posts }

pub type Shirt = Int where 1 <= it <= 9

// Every team has the same ratings, so that only the coaching differs.
pub data Ratings { passing: Percent, shooting: Percent, tackling: Percent, stamina: Percent }

// A crowded lane's sharing of rolls counts on nobody's tackling being over 90. threats.stet says
// why, and `stet prove` checks it.
pub table ratings(shirt: Shirt) -> Ratings {
  1 => Ratings { passing: 60, shooting: 30, tackling: 70, stamina: 100 }
  2 => Ratings { passing: 80, shooting: 50, tackling: 90, stamina: 70 }
  3 => Ratings { passing: 90, shooting: 70, tackling: 60, stamina: 70 }
  4 => Ratings { passing: 70, shooting: 70, tackling: 60, stamina: 90 }
  5 => Ratings { passing: 70, shooting: 90, tackling: 60, stamina: 60 }
  6 => Ratings { passing: 60, shooting: 50, tackling: 80, stamina: 80 }
  7 => Ratings { passing: 80, shooting: 60, tackling: 60, stamina: 60 }
  8 => Ratings { passing: 60, shooting: 60, tackling: 70, stamina: 80 }
  9 => Ratings { passing: 60, shooting: 80, tackling: 50, stamina: 70 }
}

// Seconds of play since kick-off.
pub type MatchTime = Int where 0 <= it <= 3600

pub const full_energy = 10_000
pub type Energy = Int where 0 <= it <= full_energy

pub const penalty_seconds = 120
const warm_up_seconds = 90

pub type Place = bench | on_court(Role, Zone) | sent_off

pub data Player {
  place: Place = :bench,
  energy: Energy = full_energy,
  is_booked: Bool = false,
  came_on: MatchTime? = none,  // when she last came on as a substitute
}

pub fn Player.energy_percent(self) -> Percent { @energy / 100 }

// How much of her ratings she can use. Tiredness takes up to half, and she's cold for a while after
// she comes on, so rotating too often has its price too.
pub fn Player.form(self, now: MatchTime) -> Percent {
  is_cold = @came_on is some(time) and now < time + warm_up_seconds
  50 + @energy / 200 - if is_cold { 20 } else { 0 }
}

pub fn Player.plays_in(self, role: Role) -> Bool { @place is :on_court(hers, _) and hers == role }

// A sending-off leaves this role empty until then.
pub data Penalty { role: Role, ends: Int }

pub type Squad {
  pub readonly players: List<Player>,          // by shirt, from 1
  pub readonly penalties: List<Penalty> = [],  // oldest first
}
  claim @players.size == 9
  claim @players.count(player => player.place is :on_court(_, _)) + @penalties.size <= 5

  // A role has at most one player, and none while its penalty is running.
  claim every j in 0..9 {
    if @players[j].place is :on_court(role, _) {
      (every i in 0..j { not @players[i].plays_in(role) })
        and (every penalty in @penalties { penalty.role != role })
    }
  }

  // Nobody comes back from a sending-off.
  claim every method {
    every i in 0..9 {
      if (old @players)[i].place is :sent_off { @players[i].place is :sent_off }
    }
  }

  // Nothing else shortens a penalty.
  claim every method except [send_off, serve_penalties, concede] { @penalties == old @penalties }

// The keeper and the starters, in their defending zones.
pub fn Squad.new(posts: Posts) -> Squad {
  var squad = Squad { players: List.filled(9, Player {}) }
  _ = squad.enter(1, :keeper, court.own_goal, none)
  for role in pattern.outfield {
    post = posts.of_role(role) else panic("an outfield role has a post")
    _ = squad.enter(post.starter, role, post.defend, none)
  }

  squad
}

pub fn Squad.player(self, shirt: Shirt) -> Player { @players[shirt - 1] }

pub fn Squad.count_on_court(self) -> Int {
  @players.count(player => player.place is :on_court(_, _))
}

pub fn Squad.allowed(self) -> Int { 5 - @penalties.size }

pub spec fn Squad.has_none_overdue(self, now: Int) -> Bool {
  every penalty in @penalties { now < penalty.ends }
}

// Who is playing in this role, and where she stands.
pub fn Squad.in_role(self, role: Role) -> (Shirt, Zone)? {
  claim if result is some((shirt, zone)) { @players[shirt - 1].place == :on_court(role, zone) }
  claim every i in 0..9 {
    if @players[i].place is :on_court(hers, _) and hers == role {
      result is some((shirt, _)) and shirt <= i + 1
    }
  }

  for shirt in 1..=9 {
    if @player(shirt).place is :on_court(hers, zone) and hers == role { return (shirt, zone) }
  }

  none
}

// Whether nobody is playing in this role, and no penalty is keeping it empty.
pub fn Squad.is_open(self, role: Role) -> Bool {
  not @players.any(player => player.plays_in(role))
    and not @penalties.any(penalty => penalty.role == role)
}

// Returns false, and leaves her where she is, unless she's on the bench, the role is open and the
// team has room.
pub fn Squad.enter(edit self, shirt: Shirt, role: Role, zone: Zone, at: MatchTime?) -> Bool {
  claim result
    == ((old self).player(shirt).place is :bench
      and (old self).is_open(role)
      and (old self).count_on_court() < (old self).allowed())

  claim @count_on_court() == (old self).count_on_court() + if result { 1 } else { 0 }

  has_room = @is_open(role) and @count_on_court() < @allowed()
  if @player(shirt).place is not :bench or not has_room { return false }
  @players[shirt - 1] = Player { ..@player(shirt), place: :on_court(role, zone), came_on: at }
  true
}

// One player leaves, and only then does the other take her place.
pub fn Squad.substitute(edit self, off: Shirt, on: Shirt, now: MatchTime) {
  :on_court(role, zone) = @player(off).place else panic("only a player on court is replaced")
  @players[off - 1].place = :bench
  if not @enter(on, role, zone, now) { panic("a substitute comes from the bench") }
}

// Moves a player, and tires her. A sprint of two zones takes four times as much as a step of one.
pub fn Squad.move(edit self, shirt: Shirt, to: Zone) {
  :on_court(role, from) = @player(shirt).place else panic("only a player on court moves")
  @players[shirt - 1].place = :on_court(role, to)
  @tire(shirt, Size(25 * from.distance(to).pow(2)))
}

// Moves a player for a restart, which takes no energy.
pub fn Squad.walk(edit self, shirt: Shirt, to: Zone) {
  :on_court(role, _) = @player(shirt).place else panic("only a player on court moves")
  @players[shirt - 1].place = :on_court(role, to)
}

pub fn Squad.tire(edit self, shirt: Shirt, effort: Size) {
  spent = effort * (170 - ratings(shirt).stamina) / 100
  @players[shirt - 1].energy = max(@player(shirt).energy - spent, 0)
}

// Time on court tires the outfield players, and time on the bench restores them.
pub fn Squad.spend(edit self, seconds: u8) {
  for shirt in 2..=9 {
    match @player(shirt).place {
      :on_court(_, _) => @tire(shirt, Int(seconds) * 7)
      :bench => @recover(shirt, u16(seconds) * 11)
      :sent_off => {}
    }
  }
}

pub fn Squad.recover(edit self, shirt: Shirt, energy: u16) {
  @players[shirt - 1].energy = min(@player(shirt).energy + energy, full_energy)
}

pub fn Squad.book(edit self, shirt: Shirt) { @players[shirt - 1].is_booked = true }

// The team plays a player short for the next two minutes, or for good if its bench is empty.
pub fn Squad.send_off(edit self, shirt: Shirt, now: MatchTime) {
  claim @player(shirt).place is :sent_off
  claim (old self).player(shirt).place is :on_court(hers, _)
    and @penalties == old @penalties + [Penalty { role: hers, ends: now + 120 }]

  :on_court(role, _) = @player(shirt).place else panic("only a player on court is sent off")
  @players[shirt - 1].place = :sent_off
  @penalties.push(Penalty { role, ends: now + penalty_seconds })
}

pub fn Squad.serve_penalties(edit self, now: MatchTime) {
  claim @penalties == (old @penalties).filter(penalty => penalty.ends > now)

  @penalties.retain(penalty => penalty.ends > now)
}

// A goal against a team that's outnumbered ends its oldest penalty.
pub fn Squad.concede(edit self, scorers_on_court: Int) {
  claim @penalties
    == if @count_on_court() < scorers_on_court and (old @penalties).size > 0 {
      (old @penalties)[1..]
    } else {
      old @penalties
    }

  if @count_on_court() < scorers_on_court and @penalties.size > 0 { _ = @penalties.remove(0) }
}
