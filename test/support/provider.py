"""A provider on real sockets, whose live feed drops, repeats and reorders events."""
import http.server
import json
import threading
import urllib.parse

feed = []  # Event n is at n - 1.
dropped = set()  # The live feed leaves these out.
scripted_pages = []  # The live feed sends each of these once, whatever it was asked for.


def publish(**event):
    feed.append({**event, "seq": len(feed) + 1})


class Provider(http.server.BaseHTTPRequestHandler):
    protocol_version = "HTTP/1.1"
    disable_nagle_algorithm = True

    def do_GET(self):
        url = urllib.parse.urlparse(self.path)
        query = {name: int(value) for name, value in urllib.parse.parse_qsl(url.query)}
        if url.path == "/events":
            events = feed[query["from"] - 1 : query["to"]]
        elif scripted_pages:
            events = scripted_pages.pop()
        else:
            page = feed[max(query["after"] - 5, 0) : query["after"] + query["limit"] - 5]
            events = [event for event in reversed(page) if event["seq"] not in dropped]
        body = json.dumps({"events": events}).encode()
        self.send_response(200)
        self.send_header("content-length", str(len(body)))
        self.end_headers()
        self.wfile.write(body)

    def log_message(self, *_):
        pass


def start_provider():
    provider = http.server.ThreadingHTTPServer(("127.0.0.1", 0), Provider)
    provider.handle_error = lambda *_: None  # A kill cuts a call short.
    threading.Thread(target=provider.serve_forever, daemon=True).start()
    return f"http://127.0.0.1:{provider.server_port}"
