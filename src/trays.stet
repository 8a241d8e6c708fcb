// A tray is a group with every waiting test that involves it, so that its pieces come out once.
import ../share/fragments { FragmentId }
import ../share/groups { Group }
import ../share/pairs { Pair }
import ./grouping
import ./state { State }

pub data Tray { group: Group, tests: List<Pair> }

pub fn tray_for(group: Group, waiting: [Pair]) -> Tray {
  tests = waiting.filter(pair => group.has(pair.first.fragment) or group.has(pair.second.fragment))
  Tray { group, tests }
}

// Gives the fullest first. A test between two groups is on both of their trays, so a tray is left
// out if it has nothing but tests that are on one fuller tray.
pub fn worth_listing(db: State, waiting: [Pair]) -> List<Tray> {
  groups = grouping.groups_of(db, waiting.flat_map(fragments_of))
  var tray_of = Map<FragmentId, Size>()
  for position, group in groups {
    for piece in group.pieces { tray_of[piece.id] = position }
  }

  var trays = groups.map(group => Tray { group, tests: [] })
  var partners = groups.map(_ => Set<Size>())
  for pair in waiting {
    [one, other] = fragments_of(pair).map(id => tray_of.get(id) else never) else never
    trays[one].tests.push(pair)
    if other != one { trays[other].tests.push(pair) }
    partners[one].add(other)
    partners[other].add(one)
  }

  var listed = List<Tray>()
  for position, tray in trays {
    is_covered = partners[position].keys() is [only] and trays[only].rank() < tray.rank()
    if not is_covered { listed.push(tray) }
  }

  listed.sorted_by(tray => tray.rank())
}

// The lowest is listed first. No two trays have the same.
fn Tray.rank(self) -> (Int, Int, Int) { (-@tests.size, -@group.pieces.size, @group.id()) }

pub fn fragments_of(pair: Pair) -> List<FragmentId> { [pair.first.fragment, pair.second.fragment] }
