# What the scripts in this folder share. It has no #! line, so it isn't run as one of them.
import os
import resource
import subprocess

PROGRAM = os.environ["PROGRAM"]


def run(arguments, data=b""):
    return subprocess.check_output([PROGRAM, *arguments], input=data)


# Returns the processor time of all the children that have ended.
def processor_seconds():
    usage = resource.getrusage(resource.RUSAGE_CHILDREN)
    return usage.ru_utime + usage.ru_stime
