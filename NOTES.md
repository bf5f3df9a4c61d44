# Notes

## Open questions
SPEC.md is a brief, so these were decided without the owner.

- **How long is "eventually"?** A trip stays open until 30 minutes after the last of its requests has ended. A request that gets no cancellation or pickup ends after 30 minutes. A rider who asks again later than that wants a new trip, and the first one stays abandoned. Nobody can know of a pickup before it's posted, so one that's posted later corrects the counts from then on.
- **How is a rider known across apps?** By the `rider` that the apps send. Apps that agree on a pseudonym get their retries joined, and apps that don't have to keep their ids apart, as by a prefix.
- **How do we know that cars declined?** Nobody posts a refusal, so it's inferred from cars that stood idle where and when riders gave up.
- **How few riders are too few, and how coarse is coarse?** Fewer than 10 different riders, in a district of 19 cells, in one hour.

## Rules that must always hold
1. However often a rider retries, their trip is counted exactly once, as served, abandoned or still open.
2. A trip is counted at the place and time of its first request.
3. A rider who eventually gets a car is never counted as unmet.
4. What an app has been told is saved is never lost, and the counts don't depend on the order in which it arrives, or on how often.
5. No idle minute of a car is counted twice, and no busy minute is counted as idle.
6. An area with no idle cars is never said to have cars that declined.
7. An analyst sees only coarse totals, and nothing of a place with too few riders.
