// The rules on a volunteer's reach, and on the offer that they get for it.
part of state

fn reach_rules(before: State, after: State, edit tx: Tx) {
  State { reaches, offers, .. } = after

  only_own_reach = reaches.all_changes(before.reaches, ((member, _), _, now) => {
    member == tx.user_id and (now is none or now?.owner == member)
  })

  kept_only_own_reach = tx.keeps_rule("a reach is set by its own volunteer", only_own_reach)
  proved require kept_only_own_reach

  reaches_widen = reaches.all_changes(before.reaches, ((member, survey), _, _) => {
    if not offers.has((member, survey)) or not before.offers.has((member, survey)) { return true }
    later = after.own_reach(tx, survey) else return false
    earlier = before.own_reach(tx, survey) else return true
    later.latitude == earlier.latitude
      and later.longitude == earlier.longitude
      and later.range_km >= earlier.range_km
  })

  kept_reaches_widen = tx.keeps_rule("while an offer stands, its reach only widens", reaches_widen)
  proved require kept_reaches_widen
}

fn offer_rules(before: State, after: State, edit tx: Tx) {
  State { reaches, offers, .. } = after
  is_organizer = tx.role >= organizer_role

  offers_stand = offers.all_changes(before.offers, ((member, survey), _, now) => match now {
    some(offer) => member == tx.user_id and offer.starts_with(before.standing_offer(member, survey))
    none =>
      is_organizer or (member == tx.user_id and has_left(tx) and reaches.count_under(member) == 0)
  })

  kept_offers_stand =
    tx.keeps_rule("an offer stands until it's withdrawn, or its volunteer leaves", offers_stand)
  proved require kept_offers_stand

  offers_are_short = offers.all_changes(before.offers, ((member, survey), _, now) => match now {
    some(offer) => is_short(offer, before.standing_offer(member, survey).size)
    none => true
  })

  kept_offers_are_short =
    tx.keeps_rule("an offer is filled up to three squares, each of them once", offers_are_short)
  proved require kept_offers_are_short

  offers_are_fair = offers.all_changes(before.offers, ((member, survey), _, now) => match now {
    some(offer) => after.own_reach(tx, survey) is some(reach)
      and before.adds_fairly(offer, before.standing_offer(member, survey).size, survey, reach)
    none => true
  })

  kept_offers_are_fair =
    tx.keeps_rule("an offer is filled with vacant sample squares within reach", offers_are_fair)
  proved require kept_offers_are_fair

  // Ranking the whole sample again at each write would be slow, so this is proved but never run.
  // If it's broken, `stet prove` reports every rule for that route.
  if not tx.skips_proof {
    proved require every key: VolunteerKey {
      if offers.row(key) is some(offer) and before.offers.row(key) != offer {
        after.own_reach(tx, key.1) is some(reach)
          and offer == before.next_offer(key.0, key.1, reach)
      }
    }
  }

  offers_are_drawn = offers.all_new_values(
    before.offers,
    offer => offer,
    offer => offer.all(id => before.is_drawn(id)),
  )
  tx.guard_rule("a reserve square is never offered", offers_are_drawn)
}

// In these two, the offer's first `kept` squares were in the last one.
fn is_short(offer: [SquareId], kept: Size) -> Bool {
  every at in kept..offer.size { at < offer_size and not offer[..at].has(offer[at]) }
}

fn State.adds_fairly(self, offer: [SquareId], kept: Size, survey: Str, reach: Reach) -> Bool {
  every at in kept..offer.size { offer[at].0 == survey and @may_offer(offer[at], reach) }
}

fn State.may_offer(self, id: SquareId, reach: Reach) -> Bool {
  claim result == (@is_vacant(id) and @square_at(id) is some(square) and reach.covers(square))

  @is_drawn(id)
    and @fieldwork_at(id).needs_volunteer()
    and @find_square(id) is some(square)
    and reach.covers(square)
}
