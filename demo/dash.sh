# Asks the engine for 12 blocks of its log, 60 ms into the run.
set -e
while read -r verb time _; do
  [ "$verb" = tick ] || continue
  if [ "$time" = 60000 ]; then echo "offer log_request 0c"; fi
  echo "done $time"
done
