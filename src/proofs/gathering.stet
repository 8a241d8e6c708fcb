// What stays true while `worth_listing` fills the trays and picks among them.
part of gathering

// The trays at this test's two ends know of each other.
spec fn are_partners(tray_of: Map<FragmentId, Size>, partners: [Set<Size>], pair: Pair) -> Bool {
  tray_of.get(pair.first.fragment) is some(one)
    and tray_of.get(pair.second.fragment) is some(other)
    and one < partners.size
    and other < partners.size
    and partners[one].has(other)
    and partners[other].has(one)
}

// Any tray that it shares a test with comes before it. So two such trays can share no test.
spec fn is_left_out(trays: [Tray], partners: [Set<Size>], position: Int) -> Bool {
  0 <= position < trays.size and position < partners.size and every partner: Size {
    if partners[position].has(partner) {
      partner < trays.size and trays[partner].rank() < trays[position].rank()
    }
  }
}
