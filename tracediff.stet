// Compares two event logs while ignoring the order of independent events.

pub module

import ./src/events

pub type Event = events.Event
