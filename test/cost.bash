# For the scripts that time replays.

# Prints the processor time of a replay in milliseconds, which varies less than the time that passes.
cost() {
  local TIMEFORMAT=%3U
  { time timeout 100 "$PROGRAM" replay "$@" > report; } 2> seconds || return
  echo $((10#$(tr -dc 0-9 < seconds)))
}

# Takes a limit in milliseconds, and then the replay's arguments.
expect_within() {
  taken=$(cost "${@:2}")
  echo "${*:2}: $taken ms, of $1 ms allowed"
  [ "$taken" -le "$1" ]
}
