// Releases the largest film in 21 territories by one request, and kills the server. It takes 5 GB
// of memory, and 80 s on the build that scripts get, so the gate doesn't run it. To run it:
//
//     stet build && stet build slow/territories.stet --dev -o tmp/slow
//     top=$PWD && cd "$(mktemp -d)"
//     PROGRAM=$top/tmp/main PORT=8090 URL=http://127.0.0.1:8090 $top/tmp/slow
import /test/largest_film_with_headings

fn main() { largest_film_with_headings.run(others: 20) }
