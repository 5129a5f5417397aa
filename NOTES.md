# Notes

## Open questions
None.

## Rules that must always hold
1. I get a manual that covers my device, and no published manual for it is more specific. If any
   published manual covers it, I get one.
2. One manual overrides another only when its coverage lies strictly inside the other's.
3. No device ever has two equally good manuals.
4. My upload is held only if it would cause such a tie, and the example device really has that tie.
   No customer is sent a held upload.
5. A reported gap contains no covered device, and no uncovered device is left out of the report.
6. A manual is reported as unreachable exactly when no request would get it.
7. An upload that was acknowledged stays, byte for byte, until an editor removes it.
8. A name that I typed with a plus at its end is never taken for the name without it.

## Other rules
- Every model, region, date and version that a customer could ask about counts as a device. So a tie
  holds an upload even if the example was never sold.
- Only an editor ends a hold, by publishing the upload or deleting it. Nothing is published just because
  its conflict went away.
- A removal that would leave a tie is refused, with an example device.
- A published manual is public, even to someone who guesses an unannounced model's name.
- Two manuals may partly overlap if more specific manuals cover all of the overlap.
- Two manuals with the same coverage tie, unless more specific ones cover all of it. Both are then
  published, and unreachable.
- A held upload covers nothing: it fills no gap, settles no overlap and conflicts with no later upload.
- Models and regions ignore case and surrounding spaces, and are shown in lower case. They have 1 to
  100 characters, and no commas or invisible ones. Case follows Unicode's default rules, so `TÜRKİYE`
  isn't `Türkiye`.
- A bare `+` among the spaces at a name's end gets 400, whatever the library has. Any Unicode space
  counts, such as a tab or a no-break space. A `+` that's all by itself is refused as an empty name.
- A version has one to three whole numbers, each under 1,000,000. 2 is 2.0.0, 1.10 comes after 1.9, and
  1.05 is 1.5, which comes after 1.1. A suffix such as -beta is refused.
- A condition that's misspelled, empty, repeated or impossible to meet gets 400, as does an empty file.
- An upload, a publish or a removal gets 400 for a parameter that it doesn't take. The last two take no body.
- Where an example device needs a model or a region that isn't listed, it's called "other", or else
  "other-2" and so on.
- A manual's file and conditions never change. Removing or replacing it deletes the file for good.
- Files are sent as downloads, and HTML and scripts are sent as plain text.
- Customers aren't shown a manual's coverage, which may name models that haven't been announced, and
  can't tell that an upload is held.
- A gap, an overlap or an example that's sent back in a request means the same devices. But a request's
  head holds 32 KB, so one that lists thousands of names gets 414, and has to be split or narrowed.
- Lists of thousands of names, and manuals nested a thousand deep, aren't expected. README.md gives the
  limits.
- An upload to a full library gets 409. A change that takes over 10 s to check gets 422. Neither is saved,
  though after a 422 the upload's file takes up disk space until the server is restarted.
- A report that takes over 30 s gets 504. A manual whose file is missing or cut short on disk gets 503.
