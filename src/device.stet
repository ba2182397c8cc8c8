// The things that are wired to the loop.
import ./name { Name }
import ./zone { ZoneId }

pub type Kind = call_point | sounder | door | damper

pub data Device { name: Name, zone: ZoneId, kind: Kind }
