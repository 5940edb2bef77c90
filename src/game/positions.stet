// Where everyone stands at one moment. Passes are judged from this, and the replay shows it.
import ./court { Zone }
import ./pattern { Role }
import ./plan { Percent }
import ./squad { MatchTime, Shirt, Squad }

pub data Seen { shirt: Shirt, role: Role, zone: Zone, energy: Percent, form: Percent }
pub data Side { allowed: Int, players: List<Seen> }

// Every zone here has the name that the attacking team gives it.
pub data Positions { attack: Side, defence: Side }

pub fn Side.in_role(self, role: Role) -> Seen? { @players.first_where(seen => seen.role == role) }

pub fn Side.wearing(self, shirt: Shirt) -> Seen? {
  @players.first_where(seen => seen.shirt == shirt)
}

pub fn Positions.new(attack: Squad, defence: Squad, now: MatchTime) -> Positions {
  claim shows(result.attack, attack, false) and shows(result.defence, defence, true)
  claim is_by_shirt(result.attack.players)

  Positions { attack: observe(attack, now, false), defence: observe(defence, now, true) }
}

// The side has just the squad's players who are on court, each in her real zone, and there are no
// more of them than are allowed.
pub spec fn shows(side: Side, squad: Squad, is_flipped: Bool) -> Bool {
  side.players.size == squad.count_on_court()
    and side.players.size <= side.allowed
    and side.allowed == 5 - squad.penalties.size
    and (every seen in side.players { stands_there(seen, squad, is_flipped) })
    and (every i in 0..9 {
      if squad.players[i].place is :on_court(_, _) { side.players.any(seen => seen.shirt == i + 1) }
    })
}

spec fn stands_there(seen: Seen, squad: Squad, is_flipped: Bool) -> Bool {
  squad.players[seen.shirt - 1].place is :on_court(role, zone)
    and seen.role == role
    and seen.zone.file == (if is_flipped { 6 - zone.file } else { zone.file })
    and seen.zone.row == (if is_flipped { 9 - zone.row } else { zone.row })
}

pub spec fn is_by_shirt(players: [Seen]) -> Bool {
  every j in 0..players.size {
    every i in 0..j { players[i].shirt < players[j].shirt }
  }
}

fn observe(squad: Squad, now: MatchTime, is_flipped: Bool) -> Side {
  claim shows(result, squad, is_flipped) and is_by_shirt(result.players)

  var players = List<Seen>()
  for index, player in squad.players {
    invariant is_by_shirt(players) and every seen in players { seen.shirt <= index }

    :on_court(role, zone) = player.place else continue
    players.push(Seen {
      shirt: Shirt(index + 1),
      role,
      zone: if is_flipped { zone.flipped() } else { zone },
      energy: player.energy_percent(),
      form: player.form(now),
    })
  }

  Side { allowed: squad.allowed(), players }
}
