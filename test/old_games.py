#!/usr/bin/env python3
# Starts the built server on games that older builds saved, which are in the archives in data/.
import base64, collections, json, os, pathlib, subprocess, time, urllib.request, uuid

URL = os.environ["URL"]


class Player:
    def __init__(self, name):
        self.opener = urllib.request.build_opener()
        reply = self.post("account/sign_in", email=f"{name}@example.com", password="a-long-password-9")
        cookies = [cookie.split(";")[0] for cookie in reply.headers.get_all("Set-Cookie")]
        self.opener.addheaders = [("Cookie", "; ".join(cookies))]

    def post(self, route, **arguments):
        headers = {"Content-Type": "application/json", "Origin": URL, "Idempotency-Key": uuid.uuid4().hex}
        request = urllib.request.Request(f"{URL}/_calls/{route}", json.dumps(arguments).encode(), headers)
        return self.opener.open(request, timeout=30)

    def board(self, game):
        return json.load(self.post("board/show", id=game))

    def talk(self, game):
        """Each line's event, with the letters that were given up and drawn if it names them."""
        spell = lambda trade: trade and tuple(base64.b64decode(trade[side]).decode() for side in ["given_up", "drawn"])
        return [(line["event"], spell(line.get("trade"))) for line in json.load(self.post("talk/lines", id=game))]

    def move(self, game, name, **arguments):
        self.post(f"moves/{name}", id=game, step=self.board(game)["step"], **arguments)


def count_ants(board):
    """The ants in the bridge, those in the water, and those in each hand."""
    cost = lambda words: sum(len(word["text"]) - word["overlap"] for word in words)
    return cost(board["bridge"]), cost(board["fallen"]), [player["ants"] for player in board["players"]]


def expect(found, wanted):
    assert found == wanted, f"expected {wanted}, but found {found}"


def wait_for_server():
    for _ in range(300):
        try:
            return urllib.request.urlopen(f"{URL}/healthz", timeout=5)
        except OSError:
            time.sleep(0.1)
    raise SystemExit("The server didn't start on the old games.")


def take_a_word_down():
    """Ann, Bo and Cy have three games, each with a first word of 5 and a second that overlaps it by
    1 and costs 4. In one Cy's word is being voted on, and in another it has spanned the gap."""
    ann, bo, cy = Player("ann"), Player("bo"), Player("cy")
    finished, voting, weak = [game["id"] for game in json.load(ann.post("home/games"))]

    cy.move(weak, "propose_take_down")
    ann.move(weak, "vote", choice="approve")
    expect(count_ants(cy.board(weak)), (9, 0, [10, 11, 15]))
    bo.move(weak, "vote", choice="approve")
    expect(count_ants(cy.board(weak)), (5, 4, [10, 11, 15]))
    expect(cy.board(weak)["turn"], 2)

    # Cy's word costs 3, and Ann approved it on the old build.
    expect(count_ants(cy.board(voting)), (9, 0, [10, 11, 12]))
    bo.move(voting, "vote", choice="approve")
    expect(count_ants(cy.board(voting)), (12, 0, [10, 11, 12]))

    expect(count_ants(cy.board(finished)), (18, 0, [10, 11, 6]))
    expect(cy.board(finished)["ants_across"], 3)


def swap_again():
    """In her newest game, Ann has swapped 2 ants and Bo has passed."""
    ann, bo = Player("ann"), Player("bo")
    game = json.load(ann.post("home/games"))[0]["id"]
    old_lines = [({"swapped": 2}, None), ("passed", None)]
    expect(ann.talk(game), old_lines)

    seen = ann.board(game)
    expect(seen["hand"], "FIILNOOOPRRSTTU")
    ann.post("swapping/swap", id=game, step=seen["step"], ants="F")
    [drawn] = (collections.Counter(ann.board(game)["hand"]) - collections.Counter(seen["hand"])).elements()
    expect(ann.talk(game), old_lines + [({"swapped": 1}, ("F", drawn))])
    expect(bo.talk(game), old_lines + [({"swapped": 1}, None)])


def play_on(saved, play):
    os.mkdir(saved, 0o700)
    archive = pathlib.Path(__file__).parent / "data" / f"{saved}.tar.gz"
    subprocess.run(["tar", "-xzf", archive, "--no-same-owner", "-C", saved], check=True)
    server = subprocess.Popen([os.environ["PROGRAM"]], env={**os.environ, "DATA": saved, "DATA_THERE": "1"})
    try:
        wait_for_server()
        play()
    finally:
        server.terminate()
        server.wait()


play_on("before_take_downs", take_a_word_down)
play_on("before_swap_letters", swap_again)
