// Moves one call toward its end. Other connections change the rota whenever this waits, for a
// search or for the disk, so what was chosen before a wait is checked again after it.
import cores
import error
import server/listener
import server/saved_state
import ./calls { Agreement, Call }
import ./choices { Choice }
import ./endings { Ending }
import ./names { WorkerId }
import ./rejection { Rejection }
import ./rota { Outdated, Rota }
import ./state { database, State }
import ./workers { Hire }

const max_searches = 3  // in a row that find nothing, since the rota may never stop changing

// Returns how the call ended, or none once it's waiting for an answer.
pub fn advance(edit call: Call, busy: Set<WorkerId>, answer_within: Duration) -> Ending? {
  // A call ends as stuck only by the rota as it is once all searching is over.
  claim after search_aside returned _ {
    if succeeds and result is some(:stuck(_, _, _)) { saved_state.Database<State>.state called }
  }

  claim if succeeds and result is some(ending) and ending is :stuck(_, _, _) {
    is_up_to_date(ending, call)
  }

  // After the clock steps back, the store's time is ahead of it for up to a minute. A chain that's
  // too late by the store's time has to be too late here, or it would be tried again and again.
  var store_time = Moment.epoch()
  loop {
    match choose(edit call, busy, store_time) {
      :chain(chain) => call.try_chain(chain, deadline: Clock.monotonic() + answer_within)
      :ending(ending) => return ending
    }

    agreement = call.agreement() else return none
    return save(agreement) catch Outdated(outdated) {
      store_time = outdated.as_of
      continue  // Another change came first, or a visit has begun, so choose again.
    }
  }
}

// The obstacles are those of a rota that's still the latest version that has been read.
spec fn is_up_to_date(ending: Ending, call: Call) -> Bool {
  last saved_state.Database<State>.state(_) returned latest
    and any saved_state.Database<State>.state(_) returned saved {
      saved.rota.version() == latest.rota.version()
        and saved.rota.visit_of(call.gap) is some(gap)
        and any now: Moment { ending.explains(saved.rota, call, gap, now) }
    }
}

// Returns the chain to try or the call's ending, and searches again if the rota changes under it.
fn choose(edit call: Call, busy: Set<WorkerId>, store_time: Moment) -> Choice {
  claim if succeeds and result is :chain(chain) {
    calls.leaves_out_the_silent(chain, call.silences)
  }

  // These two are what `advance` claims of a call that's stuck.
  claim after search_aside returned _ {
    if succeeds and result is :ending(:stuck(_, _, _)) { saved_state.Database<State>.state called }
  }

  claim if succeeds and result is :ending(ending) and ending is :stuck(_, _, _) {
    is_up_to_date(ending, call)
  }

  // It settles for the last look only after three ordinary searches.
  claim before choices.by_last_look { search_aside.calls.size >= 3 }

  var searches_in_vain = 0
  loop {
    saved = database.state()
    now = max(Clock.now(), store_time)
    call.forget_dismissed(saved.rota)
    if choices.without_search(saved.rota, call, now) is some(choice) { return choice }

    // The last look doesn't wait, so nothing can change meanwhile.
    if searches_in_vain == max_searches { return choices.by_last_look(saved.rota, call, busy, now) }
    choice = search_aside(saved.rota, call, busy, now)
    if still_stands(choice, saved.rota) { return choice }
    if choice is :ending(_) { searches_in_vain += 1 }
  }
}

// Other connections are served while this runs.
fn search_aside(rota: Rota, call: Call, busy: Set<WorkerId>, now: Moment) -> Choice {
  // A call's ordinary search tries every chain of up to three colleagues.
  claim if succeeds { choices.is_justified(result, rota, call, now, longest: 3) }

  cores.compute(() => choices.by_search(rota, call, busy, now)) else fail listener.EndReason.aborted
}

// Any change since the search began may have made an ending wrong. A chain is checked again as it's
// saved, so all that matters here is not to ask someone who has been dismissed.
fn still_stands(choice: Choice, searched: Rota) -> Bool {
  match choice {
    :chain(chain) => chain.handovers.all(handover => is_employed(handover.hire))
    :ending(_) => database.state().rota.version() == searched.version()
  }
}

// Whether the colleague is still in the rota, as it is by now.
pub fn is_employed(hire: Hire) -> Bool { database.state().rota.employs(hire) }

// Fails with Outdated if the chain can no longer take effect.
fn save(agreement: Agreement) -> Ending {
  moves = state.change((rota, now) => rota.hand_over(agreement, now)) catch e {
    match e {
      Outdated(outdated) => fail outdated
      Rejection(_) => panic("hand_over has no other way to fail")
      error.Error(failure) => {
        Log.line("can't save a chain: {failure}")
        return if failure.had_no_effect() { :not_saved } else { :maybe_saved }
      }
    }
  }

  :covered(agreement.chain, moves)
}
