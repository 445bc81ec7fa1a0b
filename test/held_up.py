#!/usr/bin/env python3
# Holds the built program up while reports wait in its pipe, which a simulation can't do. It has to
# read them before it decides anything.
import contextlib, fcntl, json, os, subprocess, threading, time
from harness import ONE_ORDER, PIPE_SIZE, Run, broke, check_all, done, new_folder, ready

TIMEOUT = 3
LINE = {"machines": [{"name": stage, "stage": stage}
                     for stage in ["cutting", "tempering", "washing"]],
        "racks": {"cut": 2, "tempered": 2, "assembly": 2}, "timeout_seconds": TIMEOUT, "retries": 0}
NOISE = ready("washing")  # It isn't offline, so this is only logged.


# Starts a run whose log is full, so that the first line that it logs stops the whole program. It
# also gives a function that releases the program, by reading its log from then on.
@contextlib.contextmanager
def run_with_full_log():
    reader, writer = os.pipe()
    os.write(writer, b"\n" * fcntl.fcntl(writer, fcntl.F_SETPIPE_SZ, PIPE_SIZE))

    def read_log():
        while os.read(reader, PIPE_SIZE):
            pass

    with Run(new_folder(LINE, ONE_ORDER), log=writer) as run:
        os.close(writer)
        run.widen_input()
        run.expect("start A/1#1")
        yield run, threading.Thread(target=read_log, daemon=True).start


# The program has these reports in hand when it's held up.
def hold_up(run, *reports):
    run.tell(*reports, NOISE)
    time.sleep(0.3)


def a_report_in_time_counts(backlog):
    with run_with_full_log() as (run, release):
        hold_up(run)
        run.tell(*[NOISE] * backlog, done("cutting", "A/1#1"))
        time.sleep(TIMEOUT)
        release()
        run.expect("unload A/1#1")


def broken_glass_isnt_tempered(backlog):
    with run_with_full_log() as (run, release):
        hold_up(run, done("cutting", "A/1#1"))
        run.tell(*[NOISE] * backlog, broke("A/1#1"))
        release()
        run.expect("scrap A/1#1", "start A/1#2")


def broken_glass_isnt_assembled(backlog):
    with run_with_full_log() as (run, release):
        run.tell(done("cutting", "A/1#1"))
        run.expect("unload A/1#1", "start A/2#1", "start A/1#1")
        for machine, pane in [("tempering", "A/1#1"), ("cutting", "A/2#1"), ("washing", "A/1#1"),
                              ("tempering", "A/2#1")]:
            run.tell(done(machine, pane))
            run.expect(f"unload {pane}")
            if machine != "washing":
                run.expect(f"start {pane}")

        hold_up(run, done("washing", "A/2#1"))
        run.tell(*[NOISE] * backlog, broke("A/1#1"))
        release()
        run.expect("scrap A/1#1")


def no_job_starts_after_a_stop(backlog):
    with run_with_full_log() as (run, release):
        hold_up(run, done("cutting", "A/1#1"))
        run.tell(*[NOISE] * backlog, {"type": "stop"})
        release()
        run.expect("unload A/1#1", "end None")


# Catching up mustn't go on for ever, or one chattering machine would stop the line.
def endless_reports_dont_put_off_a_timeout(report):
    with run_with_full_log() as (run, release):
        release()
        chatter = subprocess.Popen(["yes", json.dumps(report)], stdout=run.program.stdin)
        try:
            run.expect("offline None", "scrap A/1#1")
        finally:
            chatter.kill()
            chatter.wait()


# The largest backlog is more than the inbox or one read holds, and nearly fills the pipe.
check_all([(case, backlog)
           for case in [a_report_in_time_counts, broken_glass_isnt_tempered,
                        broken_glass_isnt_assembled, no_job_starts_after_a_stop]
           for backlog in [0, 20_000]] + [(endless_reports_dont_put_off_a_timeout, NOISE)])
