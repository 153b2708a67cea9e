// Chooses which windows to sift, and how many at once.
//
// Sifting a batch of windows finds the few matches that are worth a run, which are its leads. That
// can cost more time or memory than it saves, so a batch may be cut down or given up.
part proofs/sifter

import ./budget { Budget, Meter, estimate_unsifted, unsifted_steps }
import ./crowds { all_seeded, drop_crowded, is_among, is_crowded_out }
import ./leads { Lead, all_sound_leads, has_lead }
import ./pace { Pace }
import ./panel { Panel, Site }
import ./rules { Rules, Segment, is_seed }
import ./sieve { Batch, Obstacle, Sieve }

// A batch has room for a lead for each live run, and for `spare_leads` more. By default those are
// this many for each sample, as if there were at least `min_samples_for_room`.
const spare_leads_per_sample = 48
const min_samples_for_room = 1024

// Sifting begins with this many steps in hand, so a small search never has to give it up.
const usual_spare_steps = 400_000_000

// These change the time and memory that sifting takes, and never its answers.
pub data Limits { batch_blocks: Size? = none, spare_leads: Size? = none, spare_steps: Size? = none }

pub type Sifter {
  sieve: Sieve,
  pace: Pace,
  budget: Budget,
  spare_leads: Size,
  resume_at: Size = 0,  // the window after the last batch that was given up
}

// A batch, its leads, and whether the one after it has to be fresh.
pub data Sifted { batch: Batch, lists: List<List<Lead>>, is_next_fresh: Bool }

// Its leads are sound, and it has all that its batch needs.
pub spec fn Sifted.is_sound(self, panel: Panel, rules: Rules) -> Bool {
  @batch.from < @batch.until <= panel.site_count / rules.width
    and all_sound_leads(@lists, panel, rules, @batch.from, @batch.until)
    and all_seeded(@lists, panel, rules)
    and are_enough(@lists, panel, rules, @batch, @is_next_fresh)
}

// Returns none if these rules can't be sifted.
pub fn Sifter.new(panel: Panel, rules: Rules, limits: Limits) -> Sifter? {
  claim if result is some(sifter) { sifter.rules() == rules }

  sieve = try Sieve.for_rules(rules)
  Sifter {
    sieve,
    pace: sieve.pace(panel, limits.batch_blocks),
    budget: Budget(limits.spare_steps else usual_spare_steps),
    spare_leads: limits.spare_leads
      else (spare_leads_per_sample * max(panel.sample_count(), min_samples_for_room)),
  }
}

pub fn Sifter.rules(self) -> Rules { @sieve.rules }

// Sifts a batch that begins at the window `from`. Returns none if that window is better left
// unsifted.
pub fn Sifter.sift(
  edit self,
  panel: Panel,
  from: Site,
  is_fresh: Bool,
  live_runs: Size,
) -> Sifted? {
  claim @rules() == old @rules()
  claim if result is some(sifted) {
    sifted.is_sound(panel, @rules())
      and sifted.batch.from == from
      and sifted.batch.is_fresh == is_fresh
  }

  while from >= @resume_at and @budget.can_sift() {
    until = min(from + @pace.windows, panel.site_count / @rules().width)
    batch = Batch { from, until, is_fresh, room: @spare_leads + live_runs }
    worth = estimate_unsifted(panel, @rules(), from, until)
    var meter = @budget.meter(worth)
    sifted = @attempt(panel, batch, edit meter) catch obstacle {
      @give_up(batch, obstacle, meter)
      continue
    }

    @budget.note_sifted(worth, meter)
    return sifted
  }

  none
}

// Fails with the Obstacle that gets in its way, if one does.
fn Sifter.attempt(edit self, panel: Panel, batch: Batch, edit meter: Meter) -> Sifted {
  require batch.from < batch.until <= panel.site_count / @rules().width
  claim @rules() == old @rules()
  claim if succeeds { result.is_sound(panel, @rules()) and result.batch == batch }

  var lists = @sieve.find_leads(panel, batch, edit meter)
  @pace.speed_up(lists.sum(leads => leads.size), batch.room)
  spec proposed = lists
  dropped = drop_crowded(edit lists, panel, @rules(), batch.from, batch.until, edit meter)

  // A match that was dropped may yet come to a window that isn't crowded, and only a fresh batch
  // looks for the matches that are already under way.
  is_next_fresh = dropped is :some_go_on
  proof kept_or_put_off(proposed, lists, panel, @rules(), batch, is_next_fresh)
  Sifted { batch, lists, is_next_fresh }
}

// A batch with too many leads is tried again at half the size, if it can be. Otherwise none of its
// windows is sifted.
fn Sifter.give_up(edit self, batch: Batch, obstacle: Obstacle, meter: Meter) {
  @budget.note_given_up(meter, obstacle is :too_much_work)
  will_retry = obstacle is :too_many_leads and @pace.slow_down()
  if not will_retry { @resume_at = batch.until }
}

// Pays for the steps that the tables took to go through the batch that was last sifted.
pub fn Sifter.note_advanced(edit self, steps: Int) { @budget.spend(steps) }

// Counts a window that wasn't sifted, which earns a little toward the next attempt.
pub fn Sifter.note_unsifted(edit self, samples: Size, live_runs: Size) {
  @budget.note_unsifted(unsifted_steps(samples, live_runs))
}
