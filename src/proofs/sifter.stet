// Why dropping the leads that are crowded loses no segment.
part of sifter

// It has a seed in the window `next` or a later one.
pub spec fn is_ahead(wanted: Segment, panel: Panel, rules: Rules, next: Int) -> Bool {
  any window in next..panel.site_count / rules.width {
    is_seed(panel, rules, wanted.pair, wanted.start, window)
  }
}

// Each segment that the batch needs has a lead, unless it has no seed in the batch. If it has one
// later, the next batch is fresh.
pub spec fn are_enough(
  lists: [List<Lead>],
  panel: Panel,
  rules: Rules,
  batch: Batch,
  is_fresh: Bool,
) -> Bool {
  opaque

  every wanted: Segment {
    if batch.needs(wanted, panel, rules) and is_ahead(wanted, panel, rules, batch.from) {
      (any leads in lists { has_lead(leads, wanted) })
        or (is_fresh and is_ahead(wanted, panel, rules, batch.until))
    }
  }
}

// A lead that's crowded out has no seed in its first match, and that only ends at a mismatch or at
// the batch's end.
proof fn put_off(
  lead: Lead,
  wanted: Segment,
  window: Int,
  panel: Panel,
  rules: Rules,
  from: Site,
  until: Site,
) {
  require lead.is_sound(panel, rules, until), is_crowded_out(lead, panel, rules, from)
  require lead.pair == wanted.pair,
    lead.start == wanted.start,
    from <= window,
    is_seed(panel, rules, wanted.pair, wanted.start, window)
  claim lead.first_mismatch == until and until <= window
}

proof fn kept_or_put_off(
  proposed: [List<Lead>],
  kept: [List<Lead>],
  panel: Panel,
  rules: Rules,
  batch: Batch,
  is_fresh: Bool,
) {
  require all_sound_leads(proposed, panel, rules, batch.from, batch.until)
  require every wanted: Segment {
    if batch.needs(wanted, panel, rules) {
      any leads in proposed { has_lead(leads, wanted) }
    }
  }

  require every lead: Lead {
    if is_among(lead, proposed) and not is_among(lead, kept) {
      is_crowded_out(lead, panel, rules, batch.from)
        and (is_fresh or lead.first_mismatch != batch.until)
    }
  }

  claim are_enough(kept, panel, rules, batch, is_fresh)

  prove every wanted: Segment {
    if batch.needs(wanted, panel, rules) and is_ahead(wanted, panel, rules, batch.from) {
      (any leads in kept { has_lead(leads, wanted) })
        or (is_fresh and is_ahead(wanted, panel, rules, batch.until))
    }
  } by {
    if proposed.first_where(leads => has_lead(leads, wanted)) is some(own)
        and own.first_where(it => it.pair == wanted.pair and it.start == wanted.start)
          is some(lead) {
      prove is_among(lead, proposed)
      if not is_among(lead, kept) {
        prove every window in batch.from..panel.site_count / rules.width {
          if is_seed(panel, rules, wanted.pair, wanted.start, window) {
            lead.first_mismatch == batch.until and batch.until <= window
          }
        } by {
          put_off(lead, wanted, window, panel, rules, batch.from, batch.until)
        }
      }
    }
  }
}
