// The numbers by which the nodes refer to things. Each kind counts from 0 across the workshop.

pub type CutterId = distinct Int
pub type SheetId = distinct Int

// A group is what has to come from one sheet: a matched set, or a loose part by itself.
pub type GroupId = distinct Int

// A job has the number of the call for offers that it came from.
pub type JobId = distinct Int

pub data PartId { group: GroupId, member: Int }
