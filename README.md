# Emergency Call Overflow Plans

An HTTP service on Postgres that follows unanswered emergency calls from each dispatch center to its backups.
