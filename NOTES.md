# Notes

## Rules that must always hold
1. However often a rider retries, their trip is counted exactly once, at the place and time of its first request, as served, abandoned or still open. An abandoned trip is in exactly one of `declined`, `no_car` and `unexplained`, and a served or open trip is in none.
2. A rider who eventually gets a car is never counted as unmet. A request that's picked up is in a served trip, and one that's made within 10 minutes after one of the rider's pickups never becomes an abandoned trip. This goes by the time at which the pickup counts, which is at most 3 hours after its request.
3. A request never keeps its trip open for more than 90 minutes after it was made, or for more than 3 hours and 10 minutes if it's picked up.
4. What an app has been told is saved is never lost. The counts depend only on what apps posted, and not on its order, on how often it arrived or on which release saved it. The only exceptions are a request of which an older release kept just the latest cancellation, and one that it saved at 0, 0.
5. Only the earliest of a request's cancellations has any effect on a report.
6. Declines and `reports_declines` never change which trips there are, their outcomes, or anything that an analyst sees.
7. Drivers are never blamed without evidence: a `cars_declined` area has a `declined` trip, or an `unexplained` one in a cell with 5 idle minutes.
8. No idle minute of a car is counted twice, and no busy minute is counted as idle.
9. An analyst sees only coarse totals, and nothing of a place with too few riders.
10. No trip and no idle minute is counted twice in the city's lines. An hour's line is the same in every report that covers that hour, given the same posts and the same clock.

## Other rules
### Posts
- Data is kept for good, and nothing that's posted can be withdrawn. So a cancellation that's dated too early by mistake can't be corrected.
- A rider's exact position isn't stored, only its cell. No report shows a rider's or a car's id.
- An id has 1 to 128 bytes. A request's id that's sent again with another rider, time or cell gets 409 `id_reused`.
- A time more than 2 minutes ahead of the server's clock gets 400 `in_future`, and one before 1970 gets `too_old`. So post an advance booking when its search for a car begins.
- A request at exactly 0, 0 gets `no_position` whatever its time, and even if it repeats one that an older release saved.
- Any other place on Earth is accepted, but away from the equator cells are narrower from east to west, and they don't join across longitude 180.
- A `reports_declines` of null gets 400. A request that's refused doesn't set it.
- A request gets 409 `trip_too_long` if its trip would have over 1,000 requests and also over 100 pickups. Cancellations, pickups and declines aren't limited, and nor is a trip with no cars. Which requests are refused depends on their order, so rules 1, 2 and 4 don't cover an id that reaches the limit, and an app that sets out to reach it can learn how many requests other apps posted for that rider.
- A recount keeps every saved request, even if it joins them into a trip that's over that limit. Such a trip can be too long to take news: with 60,000 requests a pickup took 0.3 s, and with 250,000 it ran out of time and got 422.
- A car's report that's no later than its latest gets 409 `out_of_order`, unless it repeats that one, or says that a car which was idle at that same instant is busy or offline. If a `busy` report is overtaken, up to 5 busy minutes stay counted as idle, so rule 8 holds only for cars that post in order.

### Trips
- A pickup or a decline whose request never arrives counts for nothing, so a street hail counts only if it's posted as a request and a pickup.
- A pickup overrules a cancellation, and of two pickups of one request, the later counts. Two pickups in one trip, as when a family books two cars, are one served trip.
- A cancellation or a pickup that's dated before its request counts as coming at once, so such a cancellation leaves a decline until the request's own time.
- Of a rider's requests at the same instant, the first is the one whose app's name, and then id, sorts first.

### Reports
- A retry counts in `requests` at its trip's place and time, and not its own. So a trip is shown to analysts where it began, even if its retries or its pickup were in a withheld district or an hour that isn't published. One that began in a withheld district isn't shown where its rider tried again.
- A decline that counted stops counting if a cancellation arrives that's dated before it.
- Open trips aren't unmet, so a shortage shows 30 to 90 minutes after its riders' last tries. A trip whose rider keeps retrying can still be open when its hour is published. It becomes abandoned as time passes, in its district and in the city's line, with no further post.
- An `unexplained` trip is matched with the idle minutes of the cell and quarter hour where it started, which can be wrong both ways. Cars that left at 18:05 are blamed for riders who first asked at 18:12, and cars that stood from 18:15 beside riders who had asked at 18:14 aren't.
- Idle minutes are rounded down to a tenth. Cells with no trips and no idle time aren't listed.
