import ./helpers/samples { no_chain, no_direct, request_from }
import ./modes { all_modes, majority_only }

const lists: List<Modes> = [all_modes, no_chain, no_direct, majority_only]

// What the cause leads to under each of `lists`.
fn choices(cause: Cause, current: Mode) -> Text {
  lists.map(modes => next_mode(cause, current, modes)?.name else "stay").join(" ")
}

expect lists.map(modes => first_epoch(modes).mode) == [:direct, :direct, :chain, :majority]

test "contention leads to the chain if it's listed, and a failure always to the majority" {
  request = request_from(0).id
  expect choices(:contention(request), :direct) == "chain majority chain majority"
  expect choices(:timeout(request), each(Mode.all)) == "majority majority majority majority"
}

test "quiet and recovery lead only to a quicker mode that's listed" {
  expect choices(:quiet, :chain) == "direct direct stay stay"
  expect choices(:recovered(is_quiet: true), :majority) == "direct direct chain stay"
  expect choices(:recovered(is_quiet: false), :majority) == "chain stay chain stay"
}

test "a replica that's told to lead keeps a listed mode, and leaves another for a sturdier one" {
  expect choices(:told_to_lead(1), :direct) == "direct direct chain majority"
  expect choices(:told_to_lead(1), :chain) == "chain majority chain majority"
  expect choices(:told_to_lead(1), :majority) == "majority majority majority majority"
}

test "an unlisted mode gives way to the next sturdier one that's listed" {
  expect next_mode(:operator(:direct), :direct, no_direct) == :chain
  expect next_mode(:operator(:direct), :direct, majority_only) == :majority
  expect next_mode(:operator(:chain), :chain, each(no_chain, majority_only)) == :majority
}
