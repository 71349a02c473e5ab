// The stretch of time that a report is about.
import error
import sql
import server/http

// It has the snapshots that were taken at `from` or later, and before `to`. Like a snapshot's time,
// those only count to the millisecond.
pub data Period { from: Moment? = none, to: Moment? = none }
pub Period is http.Query { null_is_none = false }  // An empty end is a mistake, and not all time.

// The rows that are in this period. They have to have a taken_at column.
pub fn Period.narrow<T: sql.Named>(self, take rows: sql.Rows<T>) -> sql.Rows<T> {
  if @from is some(from) and @to is some(to) and to < from {
    fail error.bad_request("The period ends before it starts.")
  }

  if @from is some(from) { rows = rows.where("taken_at >= {from.round_down(1ms)}") }
  if @to is some(to) { rows = rows.where("taken_at < {to.round_down(1ms)}") }
  rows
}
