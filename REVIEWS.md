# Reviews

## 2027-01-06, at e311d34

No bug found.

### Tried
- All 23 cases in examples.jsonl and ticket.jsonl match.
- 10,000 random days match a new model, written for this review, on every word and figure of the report
  and the timeline. In 3,216 a boat followed a slow one, 1,887 ran water and 540 had a blocked lock. They
  included ties, arrivals around opening and closing, bywashes, and amounts at the edge of each rule.
- About 100 odd plans: numbers at and past their limits, exponents, wrong types, repeated and unknown
  fields, odd times and names, other encodings, and a plan given twice or inside a list. Also a plan cut
  short at every byte, and one with no boats. None caused a panic or was misread.
- Links, named and stalled pipes, the report piped back in, a full disk and closed streams.
- Size: 30 locks with 200 boats take under 0.1 s, and 1,000 with 100,000 take 3 s and 376 MB. The water
  still adds up on 5,000 locks with the largest amounts and bywashes.

### For the owner to decide
Each plan below is open from 08:00 to 12:00. It has one pound, Summit (6,000 m², 1.4 m deep, minimum
1.2 m, no inflow, 10 minutes to cross), and a lock of 120 m³. The boats go down.

1. **May a boat pass a slow one?** This is open in NOTES.md. Swift arrives at 08:01, and alone it
   finishes at 08:25 and uses 120 m³. Add a dredger at 08:00 with 240 extra minutes, and both are
   stranded and no water is used. Swift is "still crossing Summit", and nothing names the dredger as the
   cause. If your boats do pass, the report has the wrong boats stranded and the wrong cost.
2. **Should the file's order settle a tie with a slow boat?** Let both arrive at 08:00. Swift finishes
   at 08:24 if it's listed first, and is stranded if it's listed second. So sorting the list of boats
   can change the day's cost.
3. **Should these minutes be "Queueing" when the water is short too?** Both lower the waits for water.
   - Behind a slow boat, which is open in NOTES.md. With Summit at 1.2 m, Swift alone waits 229 minutes
     for water. Behind a dredger with 60 extra minutes, it queues for 59 and waits for 170.
   - Before opening. With Summit at 1.1 m, a boat that arrives at 06:00 queues for 120 minutes and waits
     for 240.
4. **Should more names be refused?** A boat named "(no boat)" looks like a turn of the lock in the
   timeline. "Avon" is accepted beside the same word with a Cyrillic A. So is a name that's just the
   blank Braille pattern, U+2800, which Unicode counts as a symbol but which looks like a space.

The owner's tickets have settled the other gaps that NOTES.md names, such as that a busy lock runs
nothing, and that water is run even if it won't be enough.
