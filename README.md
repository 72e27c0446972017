# Stock Options Through Leave

An HTTP service on Postgres that works out when stock options are earned through unpaid leave, part-time spells, milestones and departures.
