# lockflight

Simulates a day of boats passing through a flight of canal locks, and reports the water used and the
delays needed to keep the channel deep enough.
