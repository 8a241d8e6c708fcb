// The first screen's figures and groups, which everyone who is signed in may see.
import server/backend { User }
import ../share/groups { Group }
import ../share/results { Join }
import ./grouping
import ./naming
import ./state { State }

pub data Overview {
  fragment_count: Int,
  join_count: Int,
  group_count: Int,
  groups: List<Group>,
  page: Int,
  page_count: Int,
  latest: List<Join>,
}

const groups_per_page = 12
const latest_count = 6

// Gives the largest groups first. A page that's out of range is taken as the nearest one.
export query get(_: User, db: State, page: Int) -> Overview {
  claim if db.is_valid() {
    succeeds and every group in result.groups { grouping.is_group(db, group) }
  }

  joined = db.findings.all_by(it => it.join_time).reversed().keys()
  var groups = grouping.groups_of(db, joined.map(pair => pair.first.fragment))
  groups.sort_by(group => (-group.pieces.size, group.id()))

  page_count = max(1, groups.size.ceil_div(groups_per_page))
  shown_page = page.clamp(1, page_count)
  start = (shown_page - 1) * groups_per_page
  Overview {
    fragment_count: db.fragments.size(),
    join_count: joined.size,
    group_count: groups.size,
    groups: groups[start..min(groups.size, start + groups_per_page)],
    page: shown_page,
    page_count,
    latest: joined[..min(joined.size, latest_count)].filter_map(pair => naming.join(db, pair)),
  }
}
