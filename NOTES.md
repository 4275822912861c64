# Notes

## Open questions
- **Should a script get time to clean up when it's ended?** It gets none: it's killed at once, since
  a cleanup handler would be script code that runs with nobody watching. A real line might prefer a
  few seconds to park itself.
- **Who has to attend between two stages?** The earlier stage's people, until the next one starts,
  since the line is still as that stage left it.
- **Who may restart?** Anyone who can fill one of the paused stage's roles. The spec names nobody.

## Rules that must always hold
1. My script runs only while every role of its stage is filled by someone who is still confirming.
2. A stage starts only when all its roles are freshly confirmed.
3. Nobody fills two roles at once, or a role that the plan doesn't give them.
4. An old or repeated answer never extends anyone's attendance.
5. After a lapse, confirmations alone never resume my script. Someone has to ask for a restart.
6. The report shows who covered each stage, and every handover.
