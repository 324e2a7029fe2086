// Moves a range of keyed data from one owner to another while writes continue.
//
// A Source runs beside the data's owner and a Destination beside its new home. Neither reads a
// disk, a network or a clock: you report what happened, and they say what to do. See README.md.

pub module

import ./src/backlog
import ./src/destination
import ./src/history
import ./src/keys
import ./src/protocol
import ./src/settings
import ./src/source
import ./src/writes

pub type Positive = settings.Positive

pub type Interval = settings.Interval

pub type Percent = settings.Percent

pub type Count = protocol.Count

// What's being moved.
pub type Key = keys.Key
pub type Value = keys.Value
pub type Range = keys.Range
pub type Plan = protocol.Plan

// What both sides use.
pub type Message = protocol.Message
pub type Content = protocol.Content
pub type Batch = protocol.Batch
pub type Change = protocol.Change
pub type Position = protocol.Position
pub type Stamp = protocol.Stamp
pub type Ack = protocol.Ack
pub type Route = protocol.Route
pub type Problem = protocol.Problem

// The side that gives up the range.
pub type Source = source.Source
pub type SourceRecord = source.SourceRecord
pub type SourceStage = source.SourceStage
pub type Budget = settings.Budget
pub type Settings = settings.Settings
pub type Throttle = settings.Throttle
pub type ThrottleStart = settings.ThrottleStart
pub type Step = source.Step
pub type Scan = source.Scan
pub type Row = source.Row
pub type Admission = source.Admission
pub type Ticket = writes.Ticket
pub type Amount = backlog.Amount
pub type Trend = history.Trend

// The side that receives it.
pub type Destination = destination.Destination
pub type DestinationRecord = destination.DestinationRecord
pub type DestinationStage = destination.DestinationStage
pub type Response = destination.Response
pub type Update = destination.Update
pub type DropReason = destination.DropReason
