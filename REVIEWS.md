# Reviews

## 2027-01-09, second review, at 1beca1f
**No bug found.** This one read the running code, and tried on the built server what the review below didn't.

### What was tried
- **Upgrades.** The releases at 4c86521 and 480c02c were built. The first took 388,000 posts and was killed. Its data was recounted straight through, in 64 MB, and three times with signals on the way and the two later releases taking turns. Each time the reports matched those of a new store with the same posts, and the last three also did after 97,000 more.
- **Going back.** An older release refused data in the middle of a recount, or with one decline or one true `reports_declines`, as README.md says. The newer one then gave the same reports.
- **Reports during late news.** 1,942 were made while 80,000 posts split and joined trips. Each counted every request once.
- **Writes that fail,** by a limit on a file's size. Posts got 507, just those that got 204 were counted, and it recovered with no restart.
- **The real clock.** Open trips in a published hour became abandoned on time, in all three reports.
- **HTTP and settings.** Chunked, pipelined and cut-off posts, ways for an analyst to reach `/cells`, and leaks in headers. Two tokens for one app, one token in two lists, and malformed lists.
- **Size.** A storm of 9 million posts with random ids, where a quarter hour's `declining_cars` matched a separate count. 600,000 car ids in 64 MB, and 4,900 cells that were short all day.
- Not tried: Stet's own backups, since this toolchain leaves out `stet doc BACKUPS`, and a server clock that jumps. A copy of a stopped server's data folder opens.

### For the owner to decide
These follow the written rules or fail with an error, but could hurt a user. They add to the nine below, and the worst come first.

1. **One area has one cause, so one rider can reverse it for a whole neighborhood.** At 18:01, 20 riders in one cell are `no_car`, and 20 in a cell two steps east are `declined`. That's two areas, each with the right cause. One more `no_car` rider in the cell between them makes it one `lacking_cars` area. If a car declines that rider, all of it is `cars_declined`. Both say `reported`, and only the cells' own counts show the split. In a storm in which everyone gave up, one area had 1,150 cells.
2. **A fleet that posts only when something changes hides its idle cars.** Ten cars report idle at 17:45 and busy at 18:45, and three riders give up beside them at 18:01. The area has 0 idle minutes and is `lacking_cars`, with the basis `guessed`. That's the 5-minute rule, but "Before you connect an app or a fleet" doesn't say that an idle car has to post that often.
3. **After a very large storm, the day's `/shortages` can't be had.** In each row, riders arrive over four hours, ask six times and give up, and every id of a rider or a request is a UUID. README.md's figure is 4.6 s for 3.5 million declines. `/cells` and `/totals` took under 0.2 s throughout.

   | Riders | Declines of each request | The day's `/shortages`, for one planner |
   |-|-|-|
   | 100,000 | 1 | 7.7 s |
   | 100,000 | 5 | 14 s |
   | 200,000 | 5 | 26 s |
   | 250,000 | 5 | 504 after 30 s, on both tries |

   - With 200,000, eight planners at once all got 504, though posts weren't slowed. Four got 503 when the store compacted its files, which it did about a minute after a start.
   - One hour's report still worked with 250,000, in 10 s, but neither the error nor README.md says to ask for less.
4. **A phone with no position yet moves its trip out of the city, for good.** Ten riders ask at latitude 0, longitude 0, and again from Singapore 30 seconds later. All ten trips count at 0, 0, where `/totals` lists a district, and Singapore has none. Posting the first request again with the right place gets 409 `id_reused`.

## 2027-01-09, at ccbe529
**No bug found.** Everything below was run on the built server.

### What was tried
- 31 drawn days, the largest with 265,000 posts from apps, against a new model of README.md's and NOTES.md's rules. Posts came shuffled and repeated from 16 callers, with ties, times a microsecond either side of each limit, odd ids and kills on the way. All three reports matched, also after a restart.
- Odd times, places, JSON and periods, every route with every kind of token and with none, README.md's example, and the saved data of both older releases.
- 160,000 cells in one quarter hour, a day of 400,000 trips, 200,000 cars, and one pickup that joins 20,000 trips. Each report, and that pickup, took 0.2 s or less. With 60 analysts asking at once, no post took over 10 ms.
- A second server on the same data, data reached through a link, and files cut short, damaged, removed or replaced while in use. The server refused, or gave the same reports, except as in 9 below.

### For the owner to decide
These follow the written rules, or come from the server library, but could hurt a user. The worst come first. Times are on one day unless they say otherwise.

1. **`city` can say that nobody went unmet when most did.** At 18:01, nine riders give up in each of five districts, and ten are served in a sixth. The line has 10 trips and 0 abandoned, where the city had 55 and 45. Without the ten, there's no line. Planners get the same, and nothing in the reply says that it's partial. The ticket asked for the whole city, and NOTES.md's open question says why it isn't.
2. **One pickup with a wrong id or time erases a rider's unmet trips, for good.** NOTES.md says that a pickup counts however late it's dated, and that nothing can be withdrawn.
   - Ann gives up at 08:00 (request `1`) and at 18:00. The next day the app uses `1` again for Bo, and gets 409 `id_reused`, but Bo's pickup gets 204. Ann's two abandoned trips become one served trip, and Bo has none.
   - Ann has three abandoned trips. A request of hers dated `1970-01-01T00:00:00Z`, as by an unset clock, is picked up at 20:00. Both posts get 204, and the day's `/cells` is then empty.
3. **A nightly sweep can blame drivers, and hide an unmet trip.** Three riders with `reports_declines` ask at 08:00 and cancel at 08:02, and a car declines each at 08:20. The area is `lacking_cars`. Once a sweep cancels them again at 23:00, it's `cars_declined`, with the basis `reported`. Likewise a trip that was canceled at 10:02 stops being abandoned, and joins the rider's served one of 10:50.
4. **Riders who are in cars can be unmet.** Three are picked up at 18:05, and their other app tries again at 18:15:01. That gives 3 more trips, all abandoned, and a `lacking_cars` area. A rider is also unmet if they ask at 18:00 and cancel at 18:02, and their pickup at 18:05 belongs to a request that's dated 18:40.
5. **Cars that weren't free are blamed.** Two cars are idle at 18:00 and busy from 18:00:10, but their reports of 18:05 arrive first, so the earlier ones get 409. With three riders who gave up, the area has 10 idle minutes and is `cars_declined`. So is one whose two cars left at 18:05 and whose riders first asked at 18:12. Both say `guessed`.
6. **An analyst can see one rider's outcome.** A published district went from 10 abandoned to 9 abandoned and 1 served on one late pickup. And while all 10 are abandoned, anyone who knows that a person asked there knows that they got no car.
7. **Ids that clash give wrong counts with no warning.** Blue's rider `7` being picked up hid red's rider `7`'s abandoned trip in another district. A car in two fleets earned 10 idle minutes in 5. A desk's one id, with 1,100 requests and a car for every fifth, made 2 served trips and had 6 requests refused.
8. **One id that never stops slows every post.** With a request each minute, its 8,000th took 28 ms, and all 8,000 took 108 s. No limit applies while it gets no car.
9. **Two failures of the disk are easy to miss.**
   - After a kill, a journal that's cut in half opens as if the crash had torn it. Of 1,000 saved trips 492 were left, and the log spoke only of 75 bytes. After a clean stop, the same cut is refused. README.md says to take a backup but not how, and `stet doc BACKUPS` has a way.
   - With the journal replaced while in use, every post got 503 until a restart, and nothing was lost. But `/healthz` still gave 200.

### What's called proved
Three slips, planted together in a scratch copy, passed all 109 claims: saving a pickup an hour late, saving a cancellation as a pickup too, and listing each area of over 3 abandoned trips as `lacking_cars`. The committed code has none of them, but README.md read as if they were ruled out. The next commit corrects it.
