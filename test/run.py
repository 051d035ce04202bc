#!/usr/bin/env python3
"""Runs the built gateway on real sockets. PROGRAM is the gateway, and PORT is a free port.

The option says which script's checks to run, and they're all in checks/.
"""
import sys

from checks import backlogs, busy, flood, memory, setpoints, starting, turnover, upgrades

match sys.argv[1:]:
    case []:
        backlogs.check_backlogs(node_count=1999, messages=50, filters=1)
        backlogs.check_backlogs(node_count=2, messages=500, filters=64)
        setpoints.check_setpoints(node_count=1999, topics=10)
        setpoints.check_setpoints(node_count=2, topics=500)
        turnover.check_turnover()
        starting.check_exit_codes()
    case ["--upgrades"]:  # test/upgrades.sh
        upgrades.check_old_data()
        upgrades.check_late_copies()
    case ["--little-memory"]:  # test/memory.sh
        memory.check_full_memory("128M")
        for hoard in memory.HOARDS:
            memory.check_hoarding(hoard)
    case ["--busy"]:  # slow/busy.sh
        busy.check_busy_spell()
    case ["--flood"]:  # slow/flood.sh
        flood.check_flood()
        flood.check_pile_up("freeze")
        flood.check_pile_up("restart")
    case ["--full"]:  # slow/full.sh
        backlogs.check_backlogs(node_count=1999, messages=500, filters=64)
    case ["--memory"]:  # slow/memory.sh
        memory.check_full_memory("1G")
    case ["--retained"]:  # slow/retained.sh
        setpoints.check_search()
        setpoints.check_departures("disconnect")
        setpoints.check_departures("oversleep")
        setpoints.check_departures("forgotten")
        setpoints.check_setpoints(node_count=1999, topics=500)
    case unknown:
        sys.exit(f"no script has the options {unknown}")
