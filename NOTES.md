# Notes

## Open questions
- **Should held setpoints survive a restart of the gateway?** SPEC.md doesn't say. A node may sleep
  for most of a day, so they do: everything is on disk before it's acknowledged.

## Rules that must always hold
1. My node gets its setpoints in the order that the gateway accepted them.
2. A QoS 2 message never takes effect twice, whichever acknowledgments vanish and whenever a node
   dozes off.
3. My node is never given up for lost before the sleep that it announced is over.
4. A setpoint that the gateway acknowledged is kept for every subscriber that isn't lost or
   disconnected, even through a power cut. If there's no room, my controller is told so.
5. No setpoint is sent to my node while it's asleep, and it isn't told to go back to sleep while
   one is still waiting.
6. No datagram, however malformed, stops the gateway.
