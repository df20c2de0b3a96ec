"""What the scripts that check fitted numbers have in common."""
import os
import subprocess


def run(*arguments):
    """Runs the built program, $PROGRAM, which has to succeed. Returns what it printed."""
    command = [os.environ["PROGRAM"], *arguments]
    return subprocess.run(command, check=True, stdout=subprocess.PIPE, text=True).stdout


def write_stations(path, stations):
    """Writes a coordinate file, to the millimetre, from positions in metres by id."""
    with open(path, "w") as file:
        file.write("id,x,y,z\n")
        for name, position in stations.items():
            file.write(name + "".join(f",{value:.3f}" for value in position) + "\n")
