"""An invented museum, and a server that stands in for both the collection and the register.

Run it as `python3 demo/museum.py PORT`. test/helpers/program.py imports it too.
"""
import http.server
import json
import sys
import threading

PAGE_SIZE = 40
FOLDERS = {"collection": ("objects", "places"), "register": ("people", "workshops")}


class Museum:
    def __init__(self):
        self.records = {}
        self.redirects = {}
        self.requests = []

    def add(self, id, name, **dates):
        self.records[id] = {"id": id, "name": name, **dates, "links": []}

    def link(self, subject, relation, target, first=None, last=None):
        """Lists a link at both its ends, either of which may be an old id."""
        years = {} if first is None else {"years": {"first": first, "last": last or first}}
        for near, far in (subject, target), (target, subject):
            record = self.records[self.redirects.get(near, near)]
            record["links"].append({"relation": relation, "to": far, **years})

    def respond(self, target):
        """Returns the status, the headers and the body for a GET of this path and query."""
        self.requests.append(target)
        path, _, page = target.partition("?page=")
        server, _, id = path[1:].partition("/")
        if id.partition("/")[0] not in FOLDERS.get(server, ()):
            return 404, {}, ""
        if id in self.redirects:
            return 301, {"Location": f"/{server}/{self.redirects[id]}"}, ""
        if id not in self.records:
            return 404, {}, ""

        links = self.records[id]["links"]
        start = (int(page or 1) - 1) * PAGE_SIZE
        pages = max(1, -(-len(links) // PAGE_SIZE))
        body = {**self.records[id], "pages": pages, "links": links[start : start + PAGE_SIZE]}
        return 200, {"Content-Type": "application/json"}, json.dumps(body)

    def serve(self, port):
        """Serves in the background, and returns the settings that point the command here."""
        museum = self

        class Handler(http.server.BaseHTTPRequestHandler):
            protocol_version = "HTTP/1.1"

            def do_GET(self):
                status, headers, body = museum.respond(self.path)
                if status is None:
                    self.close_connection = True
                    return
                self.send_response(status)
                for name, value in {**headers, "Content-Length": len(body)}.items():
                    self.send_header(name, value)
                self.end_headers()
                self.wfile.write(body.encode())

            def log_message(self, *_):
                pass

        server = http.server.ThreadingHTTPServer(("127.0.0.1", port), Handler)
        threading.Thread(target=server.serve_forever, daemon=True).start()
        base = f"http://127.0.0.1:{server.server_port}"
        return {"COLLECTION_URL": f"{base}/collection", "REGISTER_URL": f"{base}/register"}


def exhibit():
    museum = Museum()
    add, link = museum.add, museum.link
    add("objects/heron-jug", "the Heron Jug", began=1721)
    add("objects/moon-clock", "the Moon Clock", began=1764)
    add("objects/tide-glass", "the Tide Glass", began=1738)
    add("objects/fox-locket", "the Fox Locket", began=1802)
    add("objects/reed-flute", "the Reed Flute", began=1610)
    add("objects/salt-spoon", "the Salt Spoon", began=1690)
    add("people/ada-finch", "Ada Finch", began=1694, ended=1731)
    add("people/bram-oake", "Bram Oake", began=1708, ended=1779)
    add("people/cleo-marsh", "Cleo Marsh", began=1741, ended=1810)
    add("people/dov-arden", "Dov Arden", began=1735, ended=1790)
    add("people/eli-thorn", "Eli Thorn", began=1580, ended=1640)
    add("people/fay-wren", "Fay Wren", began=1665, ended=1720)
    add("workshops/lantern-works", "the Lantern Works", began=1705, ended=1815)
    add("workshops/mill-yard", "the Mill Yard", began=1600, ended=1730)
    add("places/saltmere", "Saltmere")
    add("places/great-harwick", "Great Harwick")
    museum.redirects["people/a-finch"] = "people/ada-finch"

    link("people/a-finch", "made", "objects/heron-jug", 1721)
    link("people/bram-oake", "made", "objects/tide-glass", 1738)
    link("people/dov-arden", "made", "objects/moon-clock", 1764, 1766)
    link("people/cleo-marsh", "made", "objects/fox-locket", 1802)
    link("people/dov-arden", "owned", "objects/tide-glass", 1770, 1790)
    link("people/ada-finch", "belonged_to", "workshops/lantern-works", 1712, 1730)
    link("people/bram-oake", "belonged_to", "workshops/lantern-works", 1725, 1741)
    link("people/cleo-marsh", "belonged_to", "workshops/lantern-works", 1780, 1808)
    link("people/cleo-marsh", "lived_in", "places/saltmere", 1760, 1779)
    link("objects/moon-clock", "kept_in", "places/saltmere", 1766, 1850)
    link("objects/heron-jug", "kept_in", "places/great-harwick", 1721, 1900)

    # These two makers shared a workshop, but never at the same time.
    link("people/eli-thorn", "made", "objects/reed-flute", 1610)
    link("people/fay-wren", "made", "objects/salt-spoon", 1690)
    link("people/eli-thorn", "belonged_to", "workshops/mill-yard", 1602, 1635)
    link("people/fay-wren", "belonged_to", "workshops/mill-yard", 1684, 1715)

    for n in range(3000):
        add(f"people/citizen-{n}", f"Citizen {n}")
        link(f"people/citizen-{n}", "lived_in", "places/great-harwick", 1700 + n % 200, 1730 + n % 200)
    return museum


if __name__ == "__main__":
    for name, value in exhibit().serve(int(sys.argv[1])).items():
        print(f"{name}={value}", flush=True)
    threading.Event().wait()
