# Two Calls, One Rescue

A mountain rescue log that merges separate calls about one incident. It's an HTTP service on Postgres, and SPEC.md describes it.
