"""What the scripts here share: the example's files, the stand-in servers and a way to run $PROGRAM."""
import json
import os
import pathlib
import subprocess
import sys

example = pathlib.Path(__file__).resolve().parent.parent / "example"
sys.path.insert(0, str(example))
import stand_ins


def read_example(name):
    return json.loads((example / name).read_text(encoding="utf-8"))


def start_supplier(handler):
    """Serves in the background, and returns the value for SUPPLIER_URL."""
    return f"http://127.0.0.1:{stand_ins.start(handler)}"


sample_job = read_example("job.json")
sample_company = read_example("company.json")
usual_settings = {
    "SUPPLIER_URL": start_supplier(stand_ins.Supplier),
    "SUPPLIER_TOKEN": "placeholder-token",
    "SMTP": f"127.0.0.1:{stand_ins.start(stand_ins.Relay)}",
    "SMTP_TLS": "off",
    "TZ": "UTC",
}


def roofquote(command, job=sample_job, company=sample_company, stdout=subprocess.PIPE, **changes):
    """Runs preview or send with these changes to the settings, where None leaves one unset."""
    pathlib.Path("job.json").write_text(json.dumps(job))
    pathlib.Path("company.json").write_text(json.dumps(company))
    args = [os.environ["PROGRAM"], command, "job.json", "--company", "company.json"]
    env = {name: value for name, value in {**usual_settings, **changes}.items() if value is not None}
    return subprocess.run(args, env=env, stdout=stdout, stderr=subprocess.PIPE, encoding="utf-8")


def take_email():
    """Returns the one email that the relay has had since the last call."""
    email = stand_ins.inbox.get_nowait()
    assert stand_ins.inbox.empty(), "there's a second email"
    return email


def dollars(amount):
    """Writes an exact number of dollars, such as a Fraction, that comes to whole cents."""
    whole, cents = divmod(int(amount * 100), 100)
    return f"${whole:,}.{cents:02}"


def run_tests():
    """Calls each test_ function of the script, in order. None may leave an email unread."""
    for name, test in list(vars(sys.modules["__main__"]).items()):
        if name.startswith("test_"):
            test()
            assert stand_ins.inbox.empty(), f"{name} sent an email that it didn't expect"
