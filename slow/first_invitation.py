#!/usr/bin/env python3
"""Follows "Starting it" in README.md, in a fresh copy, as far as an invited officer's first sign-in.

It runs README.md's command just as it's shown, so this fails if that doesn't start or leads to a dead
link. It builds the app afresh and needs the README's own ports, so the gate doesn't run it.
"""
import http.cookiejar, json, os, pathlib, re, shutil, signal, subprocess, tempfile, time, urllib.request

project = pathlib.Path(__file__).resolve().parent.parent
guide = (project / "README.md").read_text().split("## Starting it\n")[1]
command = guide.splitlines()[0].strip()
address = re.search(r"Open (http://[\d.:]+)", guide)[1]
admin = re.search(r"ADMIN_EMAIL=(\S+)", command)[1]
password = re.search(r"ADMIN_PASSWORD=(\S+)", command)[1]
client = urllib.request.build_opener(urllib.request.HTTPCookieProcessor(http.cookiejar.CookieJar()))


def call(export, **arguments):
    headers = {"content-type": "application/json", "origin": address}
    request = urllib.request.Request(f"{address}/_calls/{export}", json.dumps(arguments).encode(), headers)
    return json.load(client.open(request, timeout=30))


def printed(log, pattern, seconds):
    for _ in range(seconds):
        if found := re.search(pattern, log.read_text()):
            return found[0]
        time.sleep(1)
    raise SystemExit(f"It didn't print {pattern}:\n{log.read_text()}")


def page_at(link, profile):
    flags = ["--headless", "--no-sandbox", f"--user-data-dir={profile}", "--timeout=10000"]
    chromium = ["chromium", *flags, "--virtual-time-budget=10000", "--dump-dom", link]
    return subprocess.run(chromium, capture_output=True, text=True, timeout=60, check=True).stdout


with tempfile.TemporaryDirectory() as folder:
    copy, log = pathlib.Path(folder, "app"), pathlib.Path(folder, "log")
    shutil.copytree(project, copy, ignore=shutil.ignore_patterns(".git", ".env", "data", "out", "tmp"))
    app = subprocess.Popen(
        command, shell=True, cwd=copy, stdout=log.open("w"), stderr=subprocess.STDOUT, start_new_session=True
    )
    try:
        printed(log, "listening on", 600)
        printed(log, re.escape(address), 60)
        call("account/sign_in", email=admin, password=password)
        call("people/invite", name="Ann", email="ann@example.com", role="officer")
        link = printed(log, r"http://[\d.:]+/reset#\w+", 30)
        assert "<h1>Choose a password" in page_at(link, f"{folder}/profile"), f"{link} has no form"
        call("reset/set_password", code=link.split("#")[1], password=password)
        call("account/sign_in", email="ann@example.com", password=password)
        assert call("account/me")["name"] == "Ann"
    finally:
        os.killpg(app.pid, signal.SIGTERM)
        app.wait()

print("ok")
