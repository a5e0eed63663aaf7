#!/bin/bash
# bash start_and_stop.sh FOLDER
#
# Starts the built server on FOLDER, on a spare local port, and stops it with SIGTERM once it has
# loaded everything. It needs bash 4.4 or later.
#
# The exit code is 4 if FOLDER is missing or holds no data. Otherwise it's the server's, which is 0
# if the data opened. src/main.stet lists the others, and says what each one means.
folder=${1:?give the folder that holds the data}

# The server would take files that are all cut down to one byte for a new, empty survey.
if [ -z "$(find "$folder/" -type f -size +1c)" ]; then
  echo "error: $folder holds no data" >&2
  exit 4
fi

exec 3< <(DATA_THERE=1 exec tmp/main --listen 127.0.0.1:0 --data "$folder")
server=$!
if read -r _listening <&3; then kill -TERM "$server"; fi
wait "$server"
