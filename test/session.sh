#!/bin/sh
# Whole sessions and unusual uses, at full size, have to keep giving these totals. Only a change to
# which clusters are made, or to the order of a trace, may move them, and never survivors or freed.
set -e
stet build bench/session/main.stet -o tmp/session
stet build bench/odd/main.stet -o tmp/odd
tmp/session 6 > tmp/session.out
tmp/odd >> tmp/session.out
diff - tmp/session.out <<END
Totals { survivors: 8202010250, freed: 6201852, visits: 31543451, newly_summarized: 8250756 }
Totals { survivors: 8203005000, freed: 5207102, visits: 31768994, newly_summarized: 8254106 }
Totals { survivors: 8202010250, freed: 6201852, visits: 31565657, newly_summarized: 8245497 }
Totals { survivors: 8203005000, freed: 5207102, visits: 31667986, newly_summarized: 8256406 }
Totals { survivors: 8203005000, freed: 5207102, visits: 32051675, newly_summarized: 8250755 }
Totals { survivors: 8203005000, freed: 5207102, visits: 31845453, newly_summarized: 8252504 }
tiny heaps 21000000
tiny frames 65999952
churn of small objects 198433432
churn of large objects 14903711
END
