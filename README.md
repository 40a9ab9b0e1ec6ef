# Transcript orders that wait

A registrar's HTTP service, on Postgres, that releases each line of a transcript order when its grades or degree are ready, and finds sent copies that later became outdated.
