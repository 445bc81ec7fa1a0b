#!/usr/bin/env python3
# Stops the built program while nobody is reading its log, which a simulation can't do. Every line
# has to arrive in the end.
import select, signal, time
from harness import ONE_ORDER, Run, broke, check_all, new_folder, ready

PAUSE = 7  # After a stop signal, the standard library's log only waits 5 s for its reader.
NOISE = 1300
SIGNALS = [signal.SIGTERM, signal.SIGINT, signal.SIGHUP]
LINE = {"machines": [{"name": "c1", "stage": "cutting"}, {"name": "c2", "stage": "cutting"},
                     {"name": "f", "stage": "tempering", "panes_per_load": 2},
                     {"name": "w", "stage": "washing"}],
        "racks": {"cut": 2, "tempered": 2, "assembly": 2}, "remakes": 0, "breakages_in_a_row": 1}

IGNORED = 'ignored a repeated, late or unknown report: "c1" is ready'
STOPPING = "stopping when the running jobs end, or at another signal"
BREAKAGE = ['"c1" has broken glass, 1 in a row, so it goes offline',
            '"c1" is offline until it\'s ready', "abandoned order A"]
FIRED = '"f" was fired with 0 load(s) and 0 pane(s)'
SKIPPED = "skipped the wait at a second signal, with jobs still running on c1, c2"
UNFINISHED = "0 assembled, 0 abandoned, 0 damaged, 1 unfinished"


def fill_log(run):
    run.widen_input()
    run.expect("start A/1#1")
    run.tell(*[ready("c1")] * NOISE)
    time.sleep(0.5)


def stop(run, route):
    if route == "report":
        run.tell({"type": "stop"})
    else:
        run.program.send_signal(route)


def expect_log_later(run, route, exit_code, expected):
    time.sleep(PAUSE)
    lines = run.program.stderr.read().decode().splitlines()
    assert run.program.wait() == exit_code, f"it exited with {run.program.returncode}"

    # A signal is logged too, but nothing says where it comes among the reports.
    rest = [line for line in lines if line != STOPPING]
    assert rest == expected, f"{len(rest)} lines of {len(expected)}, ending {rest[-2:]}"
    assert lines.count(STOPPING) == (route != "report")


def a_breakage_during_the_stop(route):
    with Run(new_folder(LINE, ONE_ORDER)) as run:
        fill_log(run)
        stop(run, route)
        run.tell(broke("A/1#1"))
        expect_log_later(run, route, 1, [IGNORED] * NOISE + BREAKAGE
                         + [FIRED, "0 assembled, 1 abandoned, 0 damaged, 0 unfinished"])


def a_second_signal(route):
    with Run(new_folder(LINE, ONE_ORDER)) as run:
        fill_log(run)

        # They differ, since a signal that's repeated while the program is held up only counts once.
        stop(run, route)
        stop(run, SIGNALS[SIGNALS.index(route) - 1])
        expect_log_later(run, route, 0, [IGNORED] * NOISE + [SKIPPED, FIRED, UNFINISHED])


def a_hang_up_during_the_stop(route):
    with Run(new_folder(LINE, ONE_ORDER)) as run:
        fill_log(run)
        stop(run, route)
        run.program.stdin.close()
        expect_log_later(run, route, 3, [IGNORED] * NOISE
                         + [FIRED, UNFINISHED, "sequencer: the machines' reports ended early"])


def a_stop_before_the_first_move(route):
    ids = [f"U{n}" for n in range(NOISE)]
    record = {"status": "stopped", "open": [], "closed": [], "waiting": ids, "offline": []}
    dropped = [f"dropped waiting order {id}, which isn't in the orders file" for id in ids]
    with Run(new_folder(LINE, ONE_ORDER, record)) as run:
        select.select([run.program.stderr], [], [])
        stop(run, route)
        expect_log_later(run, route, 0, dropped + [FIRED, UNFINISHED])


signal.signal(signal.SIGHUP, signal.SIG_DFL)  # Under nohup, the program wouldn't get it.
check_all([(case, route)
           for case in [a_breakage_during_the_stop, a_hang_up_during_the_stop,
                        a_stop_before_the_first_move]
           for route in SIGNALS + ["report"]] + [(a_second_signal, route) for route in SIGNALS])
