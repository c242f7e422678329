# Notes

## Open questions about the spec
- **How does the host reach the screen, the devices and the airlines' programs?** The spec names no
  interface, so it uses lines of text on standard streams, and reads the board from a file.
- **Which airlines are "the right" ones?** Those with the most flights open for check-in. The others
  stay on the menu, and are loaded when a passenger chooses them.
- **What is a "gap"?** A time with no passenger at the kiosk. It needn't be a gap in the departures,
  since a busy airline may never have one.
- **May a frozen program be stopped while a passenger is using it?** Yes, since that isn't done to
  load another. Its session is ended first.

## Rules that must always hold
1. The program that I'm using is never taken away to load another, or for a routine restart.
2. Nobody's session starts until mine is confirmed wiped, or the process that held it is dead.
3. I'm never offered bag tags while their printer is unavailable, nor any service without its device.
4. Only the airline that I chose gets my scans or can print, and only during my session.
5. If I walk away, my session is ended, but never without a warning and time to answer it.
6. The loaded programs never need more memory than the kiosk has.
