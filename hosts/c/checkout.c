// A small checkout. Each line of input stands for an event from a mechanism, the card terminal, the
// customer or staff, and each line of output for a command or a message. The till is kept in
// till.state, in the current folder, so ending the program at any point is a power cut. Amounts are
// in kuruş.
//
//   Customer     sale NUMBER PRICE, price SALE PRICE, coin VALUE, note VALUE, card AMOUNT, cancel
//   Validator    stored, given_back, diverted or jammed, and then ticket TICKET
//   Dispenser    dispensed, empty, stuck or timeout, and then ticket TICKET
//   Terminal     approved, declined or no_answer, and then ticket TICKET,
//                refunded SALE TICKET, refund_failed SALE TICKET
//   Staff        requests, refill TUBE ADDED, count TUBE COUNT, emptied_coins, emptied_notes,
//                customer_has SALE TICKET, customer_lacks SALE TICKET, resume SALE, by_hand SALE,
//                handed_over SALE TICKET, not_handed_over SALE TICKET,
//                charged SALE TICKET, not_charged SALE TICKET, refund SALE CHARGE
//
// An answer names its order's ticket, so that a late or repeated one is refused, and isn't taken for
// the next piece's. After a timeout, pass on what the mechanism says as `customer_has` or
// `customer_lacks`, and what the terminal says as `charged` or `not_charged`.
//
// A canceled sale's charges are refunded unasked, once. Staff start any other refund with `refund`
// and the charge's ticket. They also answer for the terminal if a refund's answer never comes.
//
// Staff are told "recorded" once their report is saved. If the power fails first they report again,
// except that they count a refilled tube, since a second `refill` could add its pieces twice.
#include <ctype.h>
#include <errno.h>
#include <fcntl.h>
#include <inttypes.h>
#include <stdio.h>
#include <stdlib.h>
#include <string.h>
#include <sys/file.h>
#include <sys/stat.h>
#include <unistd.h>

#include "ck.h"

#define LENGTH(array) (sizeof(array) / sizeof *(array))
#define COIN(kurus) {.form = ck_Form_coin, .value = (kurus)}
#define NOTE(lira) {.form = ck_Form_note, .value = (lira) * 100}

static ck_TubeSetup tubes[] = {
  {.piece = COIN(5), .capacity = 80, .reserve = 10, .refill_to = 40},
  {.piece = COIN(10), .capacity = 80, .reserve = 10, .refill_to = 40},
  {.piece = COIN(25), .capacity = 80, .reserve = 10, .refill_to = 40},
  {.piece = COIN(50), .capacity = 80, .reserve = 10, .refill_to = 40},
  {.piece = COIN(100), .capacity = 80, .reserve = 20, .refill_to = 60},
  {.piece = NOTE(5), .capacity = 60, .reserve = 5, .refill_to = 20},
  {.piece = NOTE(20), .capacity = 60, .reserve = 5, .refill_to = 20},
};

static ck_Piece cashbox_pieces[] = {COIN(500), NOTE(10), NOTE(50), NOTE(100), NOTE(200)};

static const ck_Setup setup = {
  .tubes = {tubes, LENGTH(tubes), 0},
  .cashbox_pieces = {cashbox_pieces, LENGTH(cashbox_pieces), 0},
  .coin_box_capacity = 1000,
  .note_box_capacity = 600,
};

static const char *const forms[] = {[ck_Form_coin] = "coin", [ck_Form_note] = "note"};

static const char *const faults[] = {
  [ck_Fault_empty] = "empty", [ck_Fault_stuck] = "stuck", [ck_Fault_unsure] = "unsure",
};

static const char *const refusals[] = {
  [ck_Refusal_not_collecting] = "nothing to pay", [ck_Refusal_busy] = "busy",
  [ck_Refusal_unknown_piece] = "not taken here", [ck_Refusal_no_room] = "no room",
  [ck_Refusal_no_change] = "no change", [ck_Refusal_no_refund] = "couldn't be refunded",
};

static const char *const problems[] = {
  [ck_Problem_wrong_stage] = "not now", [ck_Problem_wrong_ticket] = "no such ticket is waiting",
  [ck_Problem_bad_price] = "bad price", [ck_Problem_price_needs_rounding] = "round the price",
  [ck_Problem_sale_number_in_use] = "that sale number is in use",
  [ck_Problem_nothing_payable] = "nothing to pay out", [ck_Problem_no_such_tube] = "no such tube",
  [ck_Problem_bad_count] = "bad count", [ck_Problem_needs_counting] = "count that tube",
  [ck_Problem_damaged_snapshot] = "till.state is damaged",
  [ck_Problem_bad_amount] = "bad amount", [ck_Problem_rest_needs_rounding] = "the rest would need rounding",
  [ck_Problem_not_refundable] = "no such charge awaits a refund",
  [ck_Problem_sale_not_open] = "that sale isn't open",
  [ck_Problem_price_below_charges] = "cards have paid more than that", [ck_Problem_no_change] = "no change",
};

static ck_Till till;
static int folder;

static _Noreturn void die(const char *what, const char *why) {
  fprintf(stderr, "%s: %s\n", what, why);
  exit(1);
}

// Two checkouts would each pay the same debts, and save over each other's records.
static void lock_folder(void) {
  folder = open(".", O_RDONLY);
  if (folder < 0 || flock(folder, LOCK_EX | LOCK_NB)) {
    die("can't load", errno == EWOULDBLOCK ? "the till is in use" : strerror(errno));
  }
}

// Nothing may move until this has returned, so if it fails the checkout stops.
static void save(void) {
  // The file is made afresh, since a link that was left here would be written through.
  if (unlink("till.new") && errno != ENOENT) die("can't save", strerror(errno));

  ck_U8List snapshot = ck_Till_snapshot(&till);
  FILE *file = fopen("till.new", "wbx");
  if (!file || fwrite(snapshot.data, 1, snapshot.size, file) != snapshot.size || fflush(file) ||
      fsync(fileno(file)) || fclose(file) || rename("till.new", "till.state") || fsync(folder)) {
    die("can't save", strerror(errno));
  }

  ck_drop_U8List(&snapshot);
}

// The checkout also stops if its orders and receipts aren't getting out.
static void check_printed(void) {
  if (fflush(stdout) || ferror(stdout)) die("can't print", strerror(errno));
}

// This checks the setup too, so it's done even if a saved till then takes the new one's place.
static void make_new_till(void) {
  if (ck_TRY(NULL, ck_Till_new(&setup, &till)) != ck_RETURNED) die("bad setup", ck_stopped());
}

// Returns the saved till's bytes for the caller to free, or NULL if there's no such file. Any other
// error stops the checkout, since starting afresh would forget debts.
static uint8_t *read_snapshot(size_t *size) {
  // A save would replace a link, and leave its target with debts that have since been paid.
  int descriptor = open("till.state", O_RDONLY | O_NOFOLLOW);
  if (descriptor < 0 && errno == ENOENT) return NULL;
  if (descriptor < 0) die("can't load", errno == ELOOP ? "till.state is a link" : strerror(errno));

  FILE *file = fdopen(descriptor, "rb");
  struct stat info;
  if (!file || fstat(descriptor, &info)) die("can't load", strerror(errno));
  *size = (size_t)info.st_size;
  uint8_t *data = malloc(*size + 1);
  if (!data || fread(data, 1, *size, file) != *size) die("can't load", strerror(errno));
  fclose(file);
  return data;
}

// Puts the saved till in the new one's place.
static void restore_till(ck_Bytes snapshot) {
  ck_TillOrProblem restored = ck_Till_restore(snapshot);
  if (restored.kind == ck_TillOrProblem_failed) die("can't load", problems[restored.failed]);

  // A till goes by the setup that it was saved with, so under another it would move the wrong pieces.
  if (!ck_Till_has_setup(&restored.ok, &setup)) die("can't load", "the setup has changed");
  ck_drop_Till(&till);
  till = restored.ok;
}

// Says whether restoring the till from this snapshot is what canceled its sale.
static bool was_canceled_by_restore(ck_Bytes snapshot) {
  if (ck_Till_status(&till).stage != ck_Stage_paying) return false;
  ck_Stage saved = ck_Till_saved_stage(snapshot).value;
  return saved == ck_Stage_storing || saved == ck_Stage_charging;
}

static void print_order(const char *verb, ck_Order order) {
  printf("%s %s %" PRId64 " (", verb, forms[order.piece.form], order.piece.value);
  if (order.place.kind == ck_Place_tube) printf("tube %" PRId64, order.place.tube);
  else printf("%s box", forms[order.place.cashbox]);
  printf(", ticket %" PRId64 ")\n", order.ticket);
}

static void print_receipt(ck_Receipt receipt) {
  printf("sale %" PRId64 ": taken %" PRId64 ", sold %" PRId64 ", returned %" PRId64
         ", owed %" PRId64 ", of which in doubt %" PRId64 "\n",
         receipt.sale, receipt.taken, receipt.sold, receipt.returned, receipt.owed, receipt.in_doubt);

  ck_CardShare cards = receipt.cards;
  if (cards.taken == 0) return;
  printf("  by card: taken %" PRId64 ", returned %" PRId64 ", owed %" PRId64
         ", of which in doubt %" PRId64 "\n",
         cards.taken, cards.returned, cards.owed, cards.in_doubt);
}

static void print_owed_charge(ck_OwedCharge charge) {
  printf("  charge of %" PRId64 " (ticket %" PRId64 ") awaits ", charge.amount, charge.ticket);
  if (charge.awaits.kind == ck_Awaited_finding) puts("a finding");
  else if (charge.awaits.kind == ck_Awaited_refund) puts("a refund");
  else printf("its refund's answer (ticket %" PRId64 ")\n", charge.awaits.answer);
}

static void print_hand_payment(const char *verb, ck_HandPayment payment) {
  printf("%s %" PRId64 " (ticket %" PRId64 ")\n", verb, payment.amount, payment.ticket);
}

static void print_request(ck_Request request) {
  if (request.kind == ck_Request_refill) {
    ck_Refill refill = request.refill;
    printf("add %" PRId64 " of %s %" PRId64 " to tube %" PRId64 "\n",
           refill.add, forms[refill.piece.form], refill.piece.value, refill.tube);
  } else if (request.kind == ck_Request_inspect) {
    ck_Inspection job = request.inspect;
    printf("clear and count tube %" PRId64 " (%s), which should hold %" PRId64 "\n",
           job.tube, job.fault.is_some ? faults[job.fault.value] : "diverting", job.expected);
  } else {
    printf("empty the %s box\n", forms[request.empty_cashbox]);
  }
}

static void show_staff_screen(void) {
  ck_RequestList requests = ck_Till_requests(&till);
  for (size_t i = 0; i < requests.size; i++) print_request(requests.data[i]);
  ck_drop_RequestList(&requests);

  ck_ReceiptList debts = ck_Till_debts(&till);
  for (size_t i = 0; i < debts.size; i++) {
    print_receipt(debts.data[i]);
    ck_OrderList doubts = ck_Till_doubts(&till, debts.data[i].sale);
    for (size_t j = 0; j < doubts.size; j++) {
      print_order("  say whether the customer has", doubts.data[j]);
    }

    ck_drop_OrderList(&doubts);

    ck_HandPaymentList payments = ck_Till_hand_payments(&till, debts.data[i].sale);
    for (size_t j = 0; j < payments.size; j++) {
      print_hand_payment("  say whether you handed over", payments.data[j]);
    }

    ck_drop_HandPaymentList(&payments);

    ck_OwedChargeList charges = ck_Till_owed_charges(&till, debts.data[i].sale);
    for (size_t j = 0; j < charges.size; j++) print_owed_charge(charges.data[j]);
    ck_drop_OwedChargeList(&charges);
  }

  ck_drop_ReceiptList(&debts);
}

static void print_refusal(ck_Problem problem) { printf("refused: %s\n", problems[problem]); }

// Says whether a result of this type is a refusal, and prints it if so. A call that's refused
// changes nothing, so there's nothing to save.
#define WAS_REFUSED(type, result) \
  ((result).kind == type##_failed ? (print_refusal((result).failed), true) : false)

// Takes the next step of the sale. The caller has to have saved the till.
static void carry_on(void) {
  ck_Status status = ck_Till_status(&till);
  if (status.stage == ck_Stage_collecting) printf("%" PRId64 " to pay\n", status.still_due);
  if (status.stage != ck_Stage_paying) return;

  ck_Step step = ck_Till_next_payout(&till).ok;  // It fails only at another stage.
  if (step.kind == ck_Step_dispense) {
    save();
    print_order("dispense", step.dispense);
    return;
  }

  // The caller's save holds the receipt's figures, since this step moved no money. The sale is saved
  // as over only once they've been printed, so a power cut can repeat a receipt, but can't lose one.
  print_receipt(step.finished);
  check_printed();
  save();
}

// This and the others that are named like it follow a call that may have changed the till. Each name
// gives its steps in order, since that order decides what a power cut can lose or repeat.
static void save_and_carry_on(ck_NothingOrProblem result) {
  if (WAS_REFUSED(ck_NothingOrProblem, result)) return;

  save();
  carry_on();
}

// If the power fails just after the save, staff find the refund on their screen.
static void refund(int64_t sale, int64_t charge) {
  ck_CardRefundOrProblem result = ck_Till_start_refund(&till, sale, charge);
  if (WAS_REFUSED(ck_CardRefundOrProblem, result)) return;

  save();
  printf("refund %" PRId64 " to the card of charge %" PRId64 " (sale %" PRId64 ", ticket %" PRId64 ")\n",
         result.ok.charge.amount, result.ok.charge.ticket, sale, result.ok.ticket);
  check_printed();
}

// The current sale owes no charges back unless it has been canceled.
static void refund_cards(void) {
  int64_t sale = ck_Till_status(&till).sale.value;
  ck_OwedChargeList charges = ck_Till_owed_charges(&till, sale);
  for (size_t i = 0; i < charges.size; i++) {
    if (charges.data[i].awaits.kind == ck_Awaited_refund) refund(sale, charges.data[i].ticket);
  }

  ck_drop_OwedChargeList(&charges);
}

// Follows each call that can cancel a sale. None of them succeeds once the sale has stopped taking
// money, so a refund that fails isn't started again from here.
static void save_refund_and_carry_on(ck_NothingOrProblem result) {
  if (WAS_REFUSED(ck_NothingOrProblem, result)) return;

  save();
  refund_cards();
  carry_on();
}

// Staff are told that their work is recorded only once it is.
static void save_and_confirm(void) {
  save();
  puts("recorded");
}

static void save_confirm_and_carry_on(ck_NothingOrProblem result) {
  if (WAS_REFUSED(ck_NothingOrProblem, result)) return;

  save_and_confirm();
  carry_on();
}

// The save erases what the figure was worked out from, so staff have to get the figure first.
static void show_save_and_confirm(const char *label, ck_IntOrProblem result) {
  if (WAS_REFUSED(ck_IntOrProblem, result)) return;

  printf("%s %" PRId64 "\n", label, result.ok);
  check_printed();
  save_and_confirm();
}

static void offer(ck_Form form, int64_t value) {
  ck_Decision decision = ck_Till_offer(&till, form, value);
  if (decision.kind == ck_Decision_give_back) {
    printf("give back: %s\n", refusals[decision.give_back]);
    return;
  }

  save();
  print_order("store", decision.accept);
}

static void charge_card(int64_t amount) {
  ck_ChargeOrProblem result = ck_Till_start_charge(&till, amount);
  if (WAS_REFUSED(ck_ChargeOrProblem, result)) return;

  save();
  printf("charge %" PRId64 " (ticket %" PRId64 ")\n", result.ok.amount, result.ok.ticket);
}

// If the power fails just after the save, staff find the payment on their screen.
static void pay_by_hand(int64_t sale) {
  ck_HandPaymentOrProblem result = ck_Till_pay_by_hand(&till, sale);
  if (WAS_REFUSED(ck_HandPaymentOrProblem, result)) return;

  save();
  print_hand_payment("hand over", result.ok);
}

static const char blanks[] = " \t\r\n";

// Says whether the whole line has this form, and reads a number for each # in it.
static bool has_form(const char *line, const char *form, int64_t *numbers) {
  for (line += strspn(line, blanks); *form; form++) {
    size_t size;
    if (*form == '#') {
      char *end;
      errno = 0;
      *numbers++ = strtoll(line, &end, 10);
      // strtoll skips white space of its own, which is more than our blanks.
      size = errno || isspace((unsigned char)*line) ? 0 : (size_t)(end - line);
    } else {
      size = *form == ' ' ? strspn(line, blanks) : *line == *form;
    }

    if (size == 0) return false;
    line += size;
  }

  return line[strspn(line, blanks)] == '\0';
}

// The start of an event can be another event, as `price 1 200` is of `price 1 2000`. So a line has
// to have reached its newline, with no NUL to hide the rest.
static bool is_whole(const char *line, size_t size) {
  return line[size - 1] == '\n' && strlen(line) == size;
}

static void report_intake(int64_t ticket, ck_IntakeOutcome outcome) {
  save_refund_and_carry_on(ck_Till_report_intake(&till, ticket, outcome));
}

static void report_charge(int64_t ticket, ck_ChargeOutcome outcome) {
  save_refund_and_carry_on(ck_Till_report_charge(&till, ticket, outcome));
}

static void report_payout(int64_t ticket, ck_PayoutOutcome outcome) {
  save_and_carry_on(ck_Till_report_payout(&till, ticket, outcome));
}

static void report_refund(int64_t sale, int64_t ticket, bool was_refunded) {
  save_confirm_and_carry_on(ck_Till_report_refund(&till, sale, ticket, was_refunded));
}

static void resolve_doubt(int64_t sale, int64_t ticket, bool customer_has_it) {
  save_confirm_and_carry_on(ck_Till_resolve_doubt(&till, sale, ticket, customer_has_it));
}

static void resolve_charge(int64_t sale, int64_t ticket, bool was_charged) {
  save_confirm_and_carry_on(ck_Till_resolve_charge(&till, sale, ticket, was_charged));
}

static void empty_cashbox(ck_Form form) {
  show_save_and_confirm("expect", ck_Till_empty_cashbox(&till, form));
}

static void report_hand_payment(int64_t sale, int64_t ticket, bool was_handed_over) {
  save_confirm_and_carry_on(ck_Till_report_hand_payment(&till, sale, ticket, was_handed_over));
}

static void handle(const char *line) {
  int64_t n[2];

#define IS(form) has_form(line, form, n)
  if (IS("")) return;
  if (IS("sale # #")) save_and_carry_on(ck_Till_begin_sale(&till, n[0], n[1]));
  else if (IS("price # #")) save_and_carry_on(ck_Till_change_price(&till, n[0], n[1]));
  else if (IS("coin #")) offer(ck_Form_coin, n[0]);
  else if (IS("note #")) offer(ck_Form_note, n[0]);
  else if (IS("card #")) charge_card(n[0]);
  else if (IS("cancel")) save_refund_and_carry_on(ck_Till_cancel(&till));
  else if (IS("stored ticket #")) report_intake(n[0], ck_IntakeOutcome_stored);
  else if (IS("given_back ticket #")) report_intake(n[0], ck_IntakeOutcome_given_back);
  else if (IS("diverted ticket #")) report_intake(n[0], ck_IntakeOutcome_diverted);
  else if (IS("jammed ticket #")) report_intake(n[0], ck_IntakeOutcome_unknown);
  else if (IS("dispensed ticket #")) report_payout(n[0], ck_PayoutOutcome_dispensed);
  else if (IS("empty ticket #")) report_payout(n[0], ck_PayoutOutcome_empty);
  else if (IS("stuck ticket #")) report_payout(n[0], ck_PayoutOutcome_stuck);
  else if (IS("timeout ticket #")) report_payout(n[0], ck_PayoutOutcome_unknown);
  else if (IS("approved ticket #")) report_charge(n[0], ck_ChargeOutcome_approved);
  else if (IS("declined ticket #")) report_charge(n[0], ck_ChargeOutcome_declined);
  else if (IS("no_answer ticket #")) report_charge(n[0], ck_ChargeOutcome_unknown);
  else if (IS("refunded # #")) report_refund(n[0], n[1], true);
  else if (IS("refund_failed # #")) report_refund(n[0], n[1], false);
  else if (IS("requests")) show_staff_screen();
  else if (IS("refill # #")) save_confirm_and_carry_on(ck_Till_refill(&till, n[0], n[1]));
  else if (IS("count # #")) show_save_and_confirm("surplus", ck_Till_count_tube(&till, n[0], n[1]));
  else if (IS("emptied_coins")) empty_cashbox(ck_Form_coin);
  else if (IS("emptied_notes")) empty_cashbox(ck_Form_note);
  else if (IS("customer_has # #")) resolve_doubt(n[0], n[1], true);
  else if (IS("customer_lacks # #")) resolve_doubt(n[0], n[1], false);
  else if (IS("resume #")) save_and_carry_on(ck_Till_resume_payout(&till, n[0]));
  else if (IS("by_hand #")) pay_by_hand(n[0]);
  else if (IS("handed_over # #")) report_hand_payment(n[0], n[1], true);
  else if (IS("not_handed_over # #")) report_hand_payment(n[0], n[1], false);
  else if (IS("charged # #")) resolve_charge(n[0], n[1], true);
  else if (IS("not_charged # #")) resolve_charge(n[0], n[1], false);
  else if (IS("refund # #")) refund(n[0], n[1]);
  else puts("unknown event");
}

// Picks up where the saved till left off, or begins with a new one if none is saved.
static void start_up(void) {
  lock_folder();
  make_new_till();

  bool has_canceled = false;
  size_t size;
  uint8_t *data = read_snapshot(&size);
  if (data) {
    ck_Bytes snapshot = {data, size};
    restore_till(snapshot);
    has_canceled = was_canceled_by_restore(snapshot);
    free(data);
  }

  save();
  if (has_canceled) refund_cards();
  carry_on();
  check_printed();
}

int main(void) {
  setvbuf(stdout, NULL, _IOLBF, 0);
  start_up();

  char *line = NULL;
  size_t capacity = 0;
  ssize_t size;
  while ((size = getline(&line, &capacity, stdin)) > 0) {
    if (is_whole(line, (size_t)size)) handle(line);
    else puts("unknown event");
    check_printed();
  }

  free(line);
  ck_drop_Till(&till);
}
