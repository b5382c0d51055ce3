"""Copies the campaign in sample/, for the scripts in this folder."""
import shutil
from pathlib import Path

SAMPLE = Path(__file__).resolve().parent.parent / "sample"


def copy_sample(folder):
    return Path(shutil.copytree(SAMPLE, folder))
