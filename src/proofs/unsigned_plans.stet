// Why declaring operands unsigned never gives a slower plan.
part of planner

// The other planner's tables would serve this one's needs at least as quickly.
proof fn Planner.is_as_quick_with(self, rival: Plan, signed: Planner, prices: Prices) {
  require @is_unsigned_form_of(signed, prices), signed.is_combination(rival.choices, rival.tables)
  claim least_cycles(@menus, rival.tables) <= rival.cycles

  prove every at, menu in @menus {
    quickest(menu, rival.tables).cycles <= rival.choices[at].cycles
      and menu.need.calls == rival.choices[at].need.calls
  } by {
    prove signed.menus[at].offers.has(rival.choices[at])
    prove rival.tables.has_all(rival.choices[at].tables)
    has_offer_as_good(menu, rival.choices[at])
  }
}
