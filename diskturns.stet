// A disk scheduler that gives tasks turns measured in sectors, and waits briefly for a sequential
// reader's next request before it seeks away.
//
// It does no input or output, and reads no clock. A driver calls `submit` for each request, and
// `complete` when the disk finishes a command. After either, it calls `dispatch` and does what that
// says. Each of those takes `now`, the time since any fixed moment, such as boot. A task that no
// longer wants its reads can get them back with `cancel_reads`.

pub module

import ./core/request
import ./core/results
import ./core/scheduler
import ./core/settings

// Its methods, and the claims on them, are in core/scheduler.stet.
pub type Scheduler = scheduler.Scheduler
pub type TaskId = scheduler.TaskId
pub type Request = scheduler.Request
pub type Command = scheduler.Command
pub type Decision = scheduler.Decision
pub type Completion = scheduler.Completion
pub type Refusal = scheduler.Refusal

pub type Pause = settings.Pause
pub type Period = settings.Period
pub type Sectors = settings.Sectors
pub type Ratio = settings.Ratio
pub type Class = settings.Class
pub type Drive = settings.Drive
pub type Settings = settings.Settings
pub type Operation = request.Operation
pub type Results = results.Results
pub type Totals = results.Totals
