// For the tests in bench/, which can only import this module.
pub fn uses_locks(running: Scheduler) -> Bool { scheduler.uses_locks(running) }
pub fn uses_index(running: Scheduler) -> Bool { scheduler.uses_index(running) }
