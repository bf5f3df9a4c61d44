# Notes

## Open questions
SPEC.md is a brief, so these were decided without the owner.

- **How long is "eventually"?** A trip stays open until 30 minutes after the last of its requests has ended. A request that gets no cancellation or pickup ends after 30 minutes. A rider who asks again later than that wants a new trip, and the first one stays abandoned. Nobody can know of a pickup before it's posted, so one that's posted later corrects the counts from then on.
- **How is a rider known across apps?** By the `rider` that the apps send. Apps that agree on a pseudonym get their retries joined, and apps that don't have to keep their ids apart, as by a prefix. Nothing checks that: if two apps each have a rider 7, one person's pickup hides the other's abandoned trip.
- **How do we know that cars declined?** Nobody posts a refusal, so it's inferred from the idle minutes in the cell and quarter hour where each abandoned trip started. That can be wrong both ways. Cars that left at 18:05 are blamed for riders who first asked at 18:12, and so are 60 cars that each found a fare within 10 seconds. Cars that stood from 18:15 beside riders who had asked at 18:14 aren't. Matching each rider's wait against each car's would need the cars' histories, which aren't kept.
- **Should a car's late report be taken?** It isn't, for the same reason. If a `busy` report is overtaken by a later one, it gets 409, and up to 5 busy minutes stay counted as idle. So rule 5 holds only for cars that post in order.
- **How few riders are too few, and how coarse is coarse?** Fewer than 10 different riders, in a district of 19 cells, in one hour. A threshold doesn't hide everything: an event that's posted after its hour was published still changes the totals, so an analyst who compares two replies can see one nameless trip in that district.
- **May a withheld request move a shown total?** It does, since a trip is counted where and when it started. A retry or a pickup in a withheld district, or in an hour that isn't published, counts in the shown district where its trip began. And a first request in a withheld district takes its whole trip out of the shown one where the rider tried again.
- **Should anything stop an id that never stops asking?** Only if it keeps getting cars, as when an app gives all of its guests one id. Rules 1 to 4 don't cover such an id, and an app that sets out to reach that limit can learn how many requests other apps posted for the rider. A trip with no cars has no limit, since any would break rule 3, and each post to it holds up the others by about 2 ms for each 1,000 of its requests. So a monitor or a load test shouldn't keep using one `rider`.
- **How long is data kept, and can a mistake be corrected?** It's kept for good, and nothing that's posted can be withdrawn.
- **Is a car on two platforms one car?** Not here: each fleet has its own car ids, so its idle time counts for both.

## Rules that must always hold
1. However often a rider retries, their trip is counted exactly once, as served, abandoned or still open.
2. A trip is counted at the place and time of its first request.
3. A rider who eventually gets a car is never counted as unmet.
4. What an app has been told is saved is never lost, and the counts don't depend on the order in which it arrives, or on how often.
5. No idle minute of a car is counted twice, and no busy minute is counted as idle.
6. An area with no idle cars is never said to have cars that declined.
7. An analyst sees only coarse totals, and nothing of a place with too few riders.
8. A request that gets no pickup never keeps its trip open for more than 90 minutes after it was made.
9. A request made within 10 minutes after one of the rider's pickups never becomes an abandoned trip.
10. Trips depend only on what apps posted, and not on its order or on which version saved it.

## Other rules
- A rider's exact position isn't stored, only its cell. No report shows a rider's or a car's id.
- An id has 1 to 128 bytes. A request's id that's sent again with another rider, time or cell gets 409 `id_reused`.
- A time more than 2 minutes ahead of the server's clock gets 400 `in_future`, and one before 1970 gets `too_old`. So post an advance booking when its search for a car begins.
- A street hail counts only if it's posted as a request and a pickup. A pickup whose request never arrives counts for nothing.
- A pickup overrules a cancellation. Of two cancellations or two pickups of one request, the later counts. One that's dated before its request counts as coming at once.
- A cancellation that's dated over an hour after its request is saved like any other. As the later one, it makes a request that was also canceled in time count as having got no answer.
- A pickup counts however late it's dated, so one that's dated hours after its request joins all of the rider's requests in between.
- Two pickups in one trip, as when a family books two cars, are one served trip.
- Of a rider's requests at the same instant, the first is the one whose app's name, and then id, sorts first.
- A request gets 409 `trip_too_long` if its trip would have over 1,000 requests and also over 100 pickups. Cancellations and pickups aren't limited.
- A recount keeps every saved request, even if it joins them into a trip that's over that limit.
- A car's report that's no later than its latest gets 409 `out_of_order`, unless it repeats that one, or says that a car which was idle at that same instant is busy or offline.
- A retry counts in `requests` at its trip's place and time, and not its own.
- Idle minutes are rounded down to a tenth. Cells with no trips and no idle time aren't listed.
- Open trips aren't unmet, so a shortage shows 30 to 60 minutes after its riders' last tries.
- Any place on Earth is accepted, but away from the equator cells are narrower from east to west, and they don't join across longitude 180.
