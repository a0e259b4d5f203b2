// Runs large tills and long days through the built library, and prints the slowest call of each.
#include <inttypes.h>
#include <stdio.h>
#include <stdlib.h>
#include <time.h>

#include "ck.h"

#define CHECK(condition) \
  ((condition) ? (void)0 : (fprintf(stderr, "line %d: %s\n", __LINE__, #condition), exit(1)))

enum { COIN_KINDS = 7, KINDS = 13, MAX_TUBES = 64 };

static const int64_t values[KINDS] = {1, 5, 10, 25, 50, 100, 500, 500, 1000, 2000, 5000, 10000, 20000};

static ck_Piece piece_of(int kind) {
  return (ck_Piece){.form = kind < COIN_KINDS ? ck_Form_coin : ck_Form_note, .value = values[kind]};
}

static double slowest_ms;

static double now_ms(void) {
  struct timespec now;
  clock_gettime(CLOCK_THREAD_CPUTIME_ID, &now);
  return now.tv_sec * 1e3 + now.tv_nsec / 1e6;
}

static void time_since(double start) {
  double elapsed = now_ms() - start;
  if (elapsed > slowest_ms) slowest_ms = elapsed;
}

static void print_slowest(const char *what) {
  printf("%s: the slowest call took %.2f ms\n", what, slowest_ms);
  slowest_ms = 0;
}

// A fixed sequence, so that a failure repeats.
static int64_t below(int64_t limit) {
  static uint64_t state = 1;
  state = state * 6364136223846793005u + 1442695040888963407u;
  return (int64_t)(state >> 33) % limit;
}

// The tubes take the first `kinds` kinds in turn, and start three quarters full.
static ck_Till make_till(int tube_count, int kinds, int64_t capacity, int64_t reserve) {
  ck_TubeSetup tubes[MAX_TUBES];
  for (int i = 0; i < tube_count; i++) {
    tubes[i] = (ck_TubeSetup){
      .piece = piece_of(i % kinds), .capacity = capacity, .reserve = reserve, .refill_to = capacity};
  }

  ck_Piece pieces[KINDS];
  for (int i = 0; i < KINDS; i++) pieces[i] = piece_of(i);
  ck_Setup setup = {
    .tubes = {tubes, (size_t)tube_count, 0},
    .cashbox_pieces = {pieces, KINDS, 0},
    .coin_box_capacity = 10000,
    .note_box_capacity = 10000,
  };

  ck_Till till;
  ck_Till_new(&setup, &till);
  double start = now_ms();
  CHECK(ck_Till_has_setup(&till, &setup));
  tubes[tube_count - 1].reserve--;
  CHECK(!ck_Till_has_setup(&till, &setup));
  time_since(start);

  for (int i = 0; i < tube_count; i++) {
    CHECK(ck_Till_refill(&till, i, capacity * 3 / 4).kind == ck_NothingOrProblem_ok);
  }

  return till;
}

// Returns the value that was taken, which is 0 if the piece was given back.
static int64_t insert(ck_Till *till, ck_Piece piece) {
  double start = now_ms();
  ck_Decision decision = ck_Till_offer(till, piece.form, piece.value);
  time_since(start);
  if (decision.kind == ck_Decision_give_back) return 0;
  CHECK(ck_Till_report_intake(till, decision.accept.ticket, ck_IntakeOutcome_stored).kind == ck_NothingOrProblem_ok);
  return piece.value;
}

// Returns the value that was paid. Nothing jams, so nothing may be left owing.
static int64_t pay_out(ck_Till *till) {
  for (int64_t paid = 0;;) {
    double start = now_ms();
    ck_StepOrProblem step = ck_Till_next_payout(till);
    time_since(start);
    CHECK(step.kind == ck_StepOrProblem_ok);
    if (step.ok.kind == ck_Step_finished) {
      CHECK(step.ok.finished.returned == paid && step.ok.finished.owed == 0);
      return paid;
    }

    ck_Order order = step.ok.dispense;
    CHECK(ck_Till_report_payout(till, order.ticket, ck_PayoutOutcome_dispensed).kind == ck_NothingOrProblem_ok);
    paid += order.piece.value;
  }
}

static void do_requests(ck_Till *till) {
  ck_RequestList requests = ck_Till_requests(till);
  for (size_t i = 0; i < requests.size; i++) {
    ck_Request request = requests.data[i];
    if (request.kind == ck_Request_refill) {
      CHECK(ck_Till_refill(till, request.refill.tube, request.refill.add).kind == ck_NothingOrProblem_ok);
    } else if (request.kind == ck_Request_empty_cashbox) {
      CHECK(ck_Till_empty_cashbox(till, request.empty_cashbox).kind == ck_IntOrProblem_ok);
    }
  }

  ck_drop_RequestList(&requests);
}

// Customers pay up to 1,000 TL with whatever the screen says that the till will take.
static void trade(const char *what, ck_Till till, int sales) {
  for (int sale = 0; sale < sales; sale++) {
    int64_t price = 1 + below(100000), taken = 0;
    CHECK(ck_Till_begin_sale(&till, sale, price).kind == ck_NothingOrProblem_ok);
    while (ck_Till_status(&till).stage == ck_Stage_collecting) {
      double start = now_ms();
      ck_PieceList pieces = ck_Till_acceptable_pieces(&till);
      time_since(start);
      if (pieces.size == 0 || below(100) == 0) {
        CHECK(ck_Till_cancel(&till).kind == ck_NothingOrProblem_ok);
      } else {
        int64_t value = insert(&till, pieces.data[below((int64_t)pieces.size)]);
        CHECK(value > 0);
        taken += value;
      }

      ck_drop_PieceList(&pieces);
    }

    CHECK(pay_out(&till) == (taken >= price ? taken - price : taken));
    if (sale % 50 == 49) do_requests(&till);
  }

  ck_drop_Till(&till);
  print_slowest(what);
}

// A customer starts on the highest price with 200 TL notes, and then cancels.
static void refund(const char *what, ck_Till till, int notes) {
  CHECK(ck_Till_begin_sale(&till, 1, 10000000000).kind == ck_NothingOrProblem_ok);
  for (int i = 0; i < notes; i++) CHECK(insert(&till, piece_of(KINDS - 1)) == 20000);
  CHECK(ck_Till_cancel(&till).kind == ck_NothingOrProblem_ok);
  CHECK(pay_out(&till) == notes * 20000);
  ck_drop_Till(&till);
  print_slowest(what);
}

static void change_price(ck_Till *till, int64_t price) {
  double start = now_ms();
  CHECK(ck_Till_change_price(till, 1, price).kind == ck_NothingOrProblem_ok);
  time_since(start);
}

// A customer pays by many cards, of 1 kuruş each, and with 200 TL notes. The price changes after each,
// and then falls so far that nearly all of the cash is change.
static void lower_price(const char *what, ck_Till till, int cards, int notes) {
  CHECK(ck_Till_begin_sale(&till, 1, 10000000000).kind == ck_NothingOrProblem_ok);
  for (int i = 0; i < cards + notes; i++) {
    if (i < cards) {
      int64_t ticket = ck_Till_start_charge(&till, 1).ok.ticket;
      CHECK(ck_Till_report_charge(&till, ticket, ck_ChargeOutcome_approved).kind == ck_NothingOrProblem_ok);
    } else {
      CHECK(insert(&till, piece_of(KINDS - 1)) == 20000);
    }

    change_price(&till, 10000000000 - i);
  }

  change_price(&till, cards + 1);
  CHECK(pay_out(&till) == notes * 20000 - 1);
  ck_drop_Till(&till);
  print_slowest(what);
}

static void cut_power(ck_Till *till) {
  ck_U8List snapshot = ck_Till_snapshot(till);
  ck_drop_Till(till);
  double start = now_ms();
  ck_TillOrProblem restored = ck_Till_restore((ck_Bytes){snapshot.data, snapshot.size});
  time_since(start);
  ck_drop_U8List(&snapshot);
  CHECK(restored.kind == ck_TillOrProblem_ok);
  *till = restored.ok;
}

// Each customer walks away from a refund, and staff start to pay them all before a power cut.
static void pay_by_hand(const char *what, ck_Till till, int debts) {
  for (int sale = 0; sale < debts; sale++) {
    CHECK(ck_Till_begin_sale(&till, sale, 1000).kind == ck_NothingOrProblem_ok);
    CHECK(insert(&till, piece_of(0)) == 1);
    CHECK(ck_Till_cancel(&till).kind == ck_NothingOrProblem_ok);
    CHECK(ck_Till_stop_payout(&till).kind == ck_ReceiptOrProblem_ok);
    CHECK(ck_Till_pay_by_hand(&till, sale).kind == ck_HandPaymentOrProblem_ok);
  }

  cut_power(&till);
  for (int sale = 0; sale < debts; sale++) {
    ck_HandPaymentList payments = ck_Till_hand_payments(&till, sale);
    CHECK(payments.size == 1 && payments.data[0].amount == 1);
    CHECK(ck_Till_report_hand_payment(&till, sale, payments.data[0].ticket, true).kind == ck_NothingOrProblem_ok);
    ck_drop_HandPaymentList(&payments);
  }

  ck_ReceiptList left = ck_Till_debts(&till);
  CHECK(left.size == 0);
  ck_drop_ReceiptList(&left);
  ck_drop_Till(&till);
  print_slowest(what);
}

// Each customer pays by many cards, of 5 kuruş each, and cancels. Every refund is started before a
// power cut, and answered after it.
static void refund_cards(const char *what, ck_Till till, int sales, int cards) {
  for (int sale = 0; sale < sales; sale++) {
    CHECK(ck_Till_begin_sale(&till, sale, 10000000000).kind == ck_NothingOrProblem_ok);
    for (int i = 0; i < cards; i++) {
      double start = now_ms();
      ck_ChargeOrProblem charge = ck_Till_start_charge(&till, 5);
      CHECK(charge.kind == ck_ChargeOrProblem_ok);
      CHECK(ck_Till_report_charge(&till, charge.ok.ticket, ck_ChargeOutcome_approved).kind == ck_NothingOrProblem_ok);
      time_since(start);
    }

    CHECK(ck_Till_cancel(&till).kind == ck_NothingOrProblem_ok);
    CHECK(ck_Till_stop_payout(&till).ok.cards.owed == 5 * cards);
    ck_OwedChargeList charges = ck_Till_owed_charges(&till, sale);
    for (size_t i = 0; i < charges.size; i++) {
      double start = now_ms();
      CHECK(ck_Till_start_refund(&till, sale, charges.data[i].ticket).kind == ck_CardRefundOrProblem_ok);
      time_since(start);
    }

    ck_drop_OwedChargeList(&charges);
  }

  cut_power(&till);
  for (int sale = 0; sale < sales; sale++) {
    ck_OwedChargeList charges = ck_Till_owed_charges(&till, sale);
    CHECK(charges.size == (size_t)cards);
    for (size_t i = 0; i < charges.size; i++) {
      CHECK(charges.data[i].awaits.kind == ck_Awaited_answer);
      double start = now_ms();
      CHECK(ck_Till_report_refund(&till, sale, charges.data[i].awaits.answer, true).kind == ck_NothingOrProblem_ok);
      time_since(start);
    }

    ck_drop_OwedChargeList(&charges);
    CHECK(ck_Till_receipt(&till, sale).value.cards.returned == 5 * cards);
  }

  ck_drop_Till(&till);
  print_slowest(what);
}

int main(void) {
  setvbuf(stdout, NULL, _IOLBF, 0);
  trade("10 tubes of 80", make_till(10, 10, 80, 10), 500);
  trade("13 hoppers of 1,500", make_till(13, 13, 1500, 187), 100);
  refund("10,000 TL refunded from 10 hoppers of 1,500", make_till(10, 10, 1500, 187), 50);
  refund("1,000 TL refunded from 6 coin hoppers of 1,500", make_till(6, 6, 1500, 187), 5);
  trade("64 hoppers of 10,000", make_till(64, 13, 10000, 1250), 10);
  refund("20,000 TL refunded from 64 hoppers of 10,000", make_till(64, 13, 10000, 1250), 100);
  lower_price("100,000 new prices, and 20,000 TL of change", make_till(64, 13, 10000, 1250), 100000, 100);
  pay_by_hand("10,000 payments by hand through a power cut", make_till(10, 10, 80, 10), 10000);
  refund_cards("10,000 sales' card refunds through a power cut", make_till(10, 10, 80, 10), 10000, 1);
  refund_cards("100,000 card refunds of one sale", make_till(10, 10, 80, 10), 1, 100000);

  // The search has the most to try when every piece is scarce.
  trade("13 hoppers of 1,500, all in reserve", make_till(13, 13, 1500, 1500), 5);
}
