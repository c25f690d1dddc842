# Reviews

The owner has since settled questions 1 to 6, in the ticket "Stranded boats are given misleading
reasons". README.md and NOTES.md say what holds today.

## 2027-01-06, at e311d34

No bug found.

### Tried
- All 23 cases in examples.jsonl and ticket.jsonl match.
- 10,000 random days match a new model, written for this review, on every word and figure of the report
  and the timeline. In 3,216 a boat followed a slow one, 1,887 ran water and 540 had a blocked lock. They
  included ties, arrivals around opening and closing, bywashes, and amounts at the edge of each rule.
- About 100 odd plans: numbers at and past their limits, exponents, wrong types, repeated and unknown
  fields, odd times and names, other encodings, and a plan given twice or inside a list. Also a plan cut
  short at every byte, and one with no boats. None caused a panic or was misread.
- Links, named and stalled pipes, the report piped back in, a full disk and closed streams.
- Size: 30 locks with 200 boats take under 0.1 s, and 1,000 with 100,000 take 3 s and 376 MB. The water
  still adds up on 5,000 locks with the largest amounts and bywashes.

### For the owner to decide
Each plan below is open from 08:00 to 12:00. It has one pound, Summit (6,000 m², 1.4 m deep, minimum
1.2 m, no inflow, 10 minutes to cross), and a lock of 120 m³. The boats go down.

1. **May a boat pass a slow one?** This is open in NOTES.md. Swift arrives at 08:01, and alone it
   finishes at 08:25 and uses 120 m³. Add a dredger at 08:00 with 240 extra minutes, and both are
   stranded and no water is used. Swift is "still crossing Summit", and nothing names the dredger as the
   cause. If your boats do pass, the report has the wrong boats stranded and the wrong cost.
2. **Should the file's order settle a tie with a slow boat?** Let both arrive at 08:00. Swift finishes
   at 08:24 if it's listed first, and is stranded if it's listed second. So sorting the list of boats
   can change the day's cost.
3. **Should these minutes be "Queueing" when the water is short too?** Both lower the waits for water.
   - Behind a slow boat, which is open in NOTES.md. With Summit at 1.2 m, Swift alone waits 229 minutes
     for water. Behind a dredger with 60 extra minutes, it queues for 59 and waits for 170.
   - Before opening. With Summit at 1.1 m, a boat that arrives at 06:00 queues for 120 minutes and waits
     for 240.
4. **Should more names be refused?** A boat named "(no boat)" looks like a turn of the lock in the
   timeline. "Avon" is accepted beside the same word with a Cyrillic A. So is a name that's just the
   blank Braille pattern, U+2800, which Unicode counts as a symbol but which looks like a space.

The owner's tickets have settled the other gaps that NOTES.md names, such as that a busy lock runs
nothing, and that water is run even if it won't be enough.

## 2027-01-06, second review, at 0c9657d

No bug found. This looked where the review above didn't, and its four questions still stand.

### Tried
- 2,000 random days of up to 30 locks and 300 boats, each against changed copies of itself. Moving the
  clock, multiplying all the water by 1,000, closing earlier, reordering the fields and adding a boat
  after closing each changed only what it should. Boats that tie kept the file's order.
- On those days, each pound's water adds up from the printed tables alone, and the timeline agrees with
  "Locks" and "Water sent down".
- The closing minute: water, a boat or a fill that comes just at closing or a minute before.
- About 35 command lines, with misplaced and wrong options and odd file names. Also a plan typed at a
  terminal, an empty environment and another locale.
- Names in five other scripts, emoji, names that are the report's own words, and very long ones. A name
  with a left-to-right or right-to-left mark is refused as having "control characters".
- JSON nested a million deep, and numbers and field names of ten million characters. Each is read
  rightly or refused in under half a second.
- The longest reports, where every boat's wait stops and starts all day. 200 boats take 0.02 s, and
  10,000 print 3.6 million lines in 4 s and 1.6 GB.

### For the owner to decide
Each plan below is open from 08:00 to 12:00. It has one pound, Summit (6,000 m², minimum 1.2 m, overflow
1.5 m), and Top Lock, of 120 m³. The boats arrive at 08:00 and go up, unless it says otherwise.

5. **Should "Stranded" give the cause, and not just how things stand at closing?** README.md says that it
   gives "where and why". The two differ when something changes in the last minute.
   - Summit starts at 1.196 m and gains 10 l/s, so it has a lockful to spare at exactly 12:00. Three boats
     each wait 240 minutes for water and queue for 0, yet each is "still queueing at Top Lock". With
     9.9 l/s they're "Summit is too low to fill Top Lock, by 1.440 m³". "Waits for water" names Summit
     both times. On 106 of the 2,000 days, a boat that waited for water until closing was "still queueing".
   - From 1.176 m, with 10 l/s and 10 minutes to cross, a boat going down waits outside Summit all day.
     It's "still crossing Summit", with 0 minutes of moving.
   - At 1.2 m with no inflow, a boat that arrives at 12:00 is stranded because "Summit is too low to fill
     Top Lock", though no amount of water would have got it through.
6. **Should a stranded boat's amount count the boats ahead of it?** At 1.2 m with no inflow, three boats
   are each stranded "by 120.000 m³". That's what the next fill lacks. Given 120 m³ more, one boat
   finishes, and the other two are again short "by 120.000 m³". All three need 360 m³. Neither README.md
   nor the report says that the amount is for one fill, so a manager could order too little water.
