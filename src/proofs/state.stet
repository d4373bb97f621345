// The stored data starts out valid, and `State.rules` proves that every change keeps it so.
part of state

pub proof fn new_state_is_valid() { claim State {}.is_valid() }
