# Free Article Meter

A paywall service that counts stories against a reader's monthly free allowance.
